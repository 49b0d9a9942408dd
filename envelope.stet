// Wraps a save's contents, so that damage shows and a later release knows how to read them.
//
//     bytes 0 to 3     the CRC-32 of all that follows
//     bytes 4 to 11    the size of the whole save
//     bytes 12 to 15   the version of the contents' format
//
// Those numbers are little-endian, and the contents come next. Every later version has to keep this
// header, or this release would call its saves damaged.

import crc { crc32, crc32_shows_change }

must not panic

// Why a save was refused.
pub type Refusal =
  // It's empty, cut short, lengthened or changed, or holds what no car could.
  | damaged
  // It's undamaged, but in a format that this release doesn't know.
  | unknown_version
  // It's of a car whose setup differs from that of the one that it was to be restored into.
  | another_setup

const latest_version: u32 = 2
const header_size = 16

pub fn seal(contents: [u8], version: u32) -> List<u8> {
  claim is_intact(result) and result.le32(12) == version and result[header_size..] == contents

  var sealed = List<u8>()
  sealed.put_le32(0)
  sealed.put_le64(u64(header_size + contents.size))
  sealed.put_le32(version)
  sealed.extend(contents)
  sealed.store_le32(0, crc32(0, sealed[4..]))
  sealed
}

// Returns the contents and their version.
pub fn open(sealed: [u8]) -> ([u8], u32) fails Refusal {
  if not is_intact(sealed) { fail :damaged }
  version = sealed.le32(12) else fail :damaged
  if not 1 <= version <= latest_version { fail :unknown_version }
  (sealed[header_size..], version)
}

pub fn is_intact(sealed: [u8]) -> Bool {
  sealed.size >= header_size
    and sealed.le64(4) == u64(sealed.size)
    and sealed.le32(0) == crc32(0, sealed[4..])
}

// **Damage.** No one byte of a save can be changed unseen.
pub proof fn a_change_shows(sealed: [u8], changed: [u8], at: Int, byte: u8) {
  require is_intact(sealed), 0 <= at < sealed.size, byte != sealed[at]
  require changed == sealed.with_item_at(at, byte)

  claim not is_intact(changed)

  if at >= 4 { crc32_shows_change(0, sealed[4..], at - 4, byte) }
}

// **Damage.** A save isn't the beginning of another, so it can't be cut short or lengthened unseen.
pub proof fn a_new_size_shows(longer: [u8], size: Int) {
  require 0 <= size < longer.size

  claim not (is_intact(longer) and is_intact(longer[..size]))
}
