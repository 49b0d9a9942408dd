test "the header is the checksum, the size and the version" {
  // The checksum is from Python's zlib.crc32.
  expect seal([7, 8], 1) == [86, 76, 161, 220, 18, 0, 0, 0, 0, 0, 0, 0, 1, 0, 0, 0, 7, 8]
}

test "what was sealed opens" (contents: List<u8>) {
  version = u32(each(1, 2))
  sealed = seal(contents, version)
  expect open(sealed).0 == contents and open(sealed).1 == version
}

test "another version is unknown, unless it's damaged too" {
  var sealed = seal([7, 8], each(0, 3, 257, u32.max_value()))
  expect open(sealed) fails :unknown_version
  expect open(sealed[..17]) fails :damaged
  sealed[16] = 9
  expect open(sealed) fails :damaged
}

test "a blank file is damaged" {
  blank = List.filled(each(0..40), u8(each(0, 255)))
  expect open(blank) fails :damaged
}
