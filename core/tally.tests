test "ids that cancel by chance don't settle a tally" {
  tally = created(0b011).merged(created(0b101)).merged(created(0b110))
  expect tally.checksum == 0 and not tally.is_settled()
}

test "counts that balance while a parent is unreported don't settle a tally" {
  early = created(7).merged(finished(9))
  expect early.balance == 0 and not early.is_settled()
  expect early.merged(finished(7).merged(created(9))).is_settled()
}
