// Everything in a store's files is kept in frames: some bytes, and then their CRC-32C. What points
// to a frame keeps that checksum too, so a sound frame from somewhere else can't pass for it.
import bytes { Bytes }
import crc
import io

const checksum_size = 4

// The file doesn't hold what the store wrote there.
pub data Damaged { file: Text }

// Where a frame is in its file. The size includes the checksum. `checksum` is none for the
// manifest, which nothing points to, and in the first of the formats that formats.stet lists.
pub data Place { at: Size, size: Size, checksum: u32? = none }

pub fn wrap(take contents: List<u8>) -> List<u8> {
  contents.put_le32(crc.crc32c(0, contents))
  contents
}

// Returns the frame's contents, or none if its checksum is wrong.
pub fn unwrap(take frame: List<u8>) -> List<u8>? {
  size = try Size.of(frame.size - checksum_size)
  if frame.le32(size) != crc.crc32c(0, frame[..size]) { return none }
  frame.truncate(size)
  frame
}

pub fn checksum_of(frame: [u8]) -> u32? { frame.le32(frame.size - checksum_size) }

pub fn damaged(file: io.File) -> Damaged { Damaged { file: file.name } }

pub fn read(file: io.File, place: Place) -> List<u8> {
  frame = file.read_exact(place.at, place.size) else fail damaged(file)
  if place.checksum is not none and place.checksum != checksum_of(frame) { fail damaged(file) }
  unwrap(frame) else fail damaged(file)
}

pub fn read_value<T: Bytes<bytes.Anywhere> + Owned>(file: io.File, place: Place) -> T {
  bytes.try_decode<T>(read(file, place)) else fail damaged(file)
}

test "a frame is refused if any bit of it is flipped" (contents: List<u8>, bit: u16) {
  var frame = wrap(contents)
  expect unwrap(frame) == contents
  frame[Int(bit / 8) % frame.size] ^= u8(1) << (bit % 8)
  expect unwrap(frame) is none
}

expect unwrap([0, 0, 0]) is none
