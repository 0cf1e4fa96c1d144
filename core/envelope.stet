// Wraps some bytes so that damage to them shows. Their size comes first, and then their CRC-64.

import crc

const header_size = 16

pub fn wrap(contents: [u8]) -> List<u8> {
  claim result.size == header_size + contents.size and unwrap(result) == contents

  var wrapped = List<u8>()
  wrapped.put_le64(u64(contents.size))
  wrapped.put_le64(crc.crc64(0, contents))
  wrapped.extend(contents)
  wrapped
}

// Returns none if the bytes have been cut short, added to or changed.
pub fn unwrap(wrapped: [u8]) -> [u8]? {
  size = try wrapped.le64(0)
  checksum = try wrapped.le64(8)
  contents = wrapped[header_size..]
  if size != u64(contents.size) or checksum != crc.crc64(0, contents) { return none }
  contents
}
