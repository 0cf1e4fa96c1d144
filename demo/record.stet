// Stands in for the user's own record, which routine.stet relies on. It rewrites one file at every
// change, so a real service would use its database or a log.

import bytes { Bytes }
import io
import ./routine { Event }

data Record is Bytes { events: List<Event> }

pub type DamagedRecord {}

pub fn add(new: [Event]) { rewrite(events() + new) }

pub fn events() -> List<Event> {
  if not io.exists("orders.record") { return [] }
  bytes.try_decode<Record>(io.read("orders.record"))?.events else fail DamagedRecord {}
}

pub fn rewrite(take kept: List<Event>) {
  io.save("orders.record", bytes.encode(Record { events: kept }))
}
