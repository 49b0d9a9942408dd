test "the header is the checksum, the size and the version" {
  // The checksum is from Python's zlib.crc32.
  expect seal([7, 8]) == [86, 76, 161, 220, 18, 0, 0, 0, 0, 0, 0, 0, 1, 0, 0, 0, 7, 8]
}

test "what was sealed opens" (contents: List<u8>) {
  sealed = seal(contents)
  expect open(sealed) == contents
}

test "another version is unknown, unless it's damaged too" {
  var sealed = seal([7, 8], each(0, 2, 257, u32.max_value()))
  expect open(sealed) fails :unknown_version
  expect open(sealed[..17]) fails :damaged
  sealed[16] = 9
  expect open(sealed) fails :damaged
}

test "a blank file is damaged" {
  blank = List.filled(each(0..40), u8(each(0, 255)))
  expect open(blank) fails :damaged
}
