import codec

// The checksum is the one that CRC catalogs give for these digits, lowest byte first.
test "the format, worked by hand" {
  expect codec.hex(wrap("123456789"))
    == "0900000000000000" + "fa3919dfbbc95d99" + "313233343536373839"
}

test "contents come back as they were, unless the envelope is damaged" (
  contents: List<u8>,
  byte: u8,
) {
  wrapped = wrap(contents)
  expect unwrap(wrapped) == contents[..]
  expect unwrap(wrapped + [byte]) is none
  for at in 0..wrapped.size {
    expect unwrap(wrapped[..at]) is none

    var changed = copy wrapped
    changed[at] = byte
    expect (unwrap(changed) is none) == (byte != wrapped[at])
  }
}
