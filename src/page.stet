// A page, and how it's laid out in the data file: the size of its image, the image, padding, and a
// checksum. The checksum comes last and covers the page's number, so a torn or misplaced write
// shows.
import crc

pub const size = 4096
const checksum_at = size - 4

pub type Number = Size

// What a page holds. A page that has never been written holds no bytes.
pub type Image = List<u8> where it.size <= checksum_at - 2

fn checksum(number: Number, body: [u8]) -> u32 {
  crc.crc32c(crc.crc32c(0, u64(number).le_bytes()), body)
}

pub fn encode(number: Number, image: Image) -> List<u8> {
  claim result.size == size

  var block = List<u8>()
  block.put_le16(u16(image.size))
  block.extend(image)
  block.grow_to(checksum_at, 0)
  block.put_le32(checksum(number, block))
  block
}

// Returns none unless the block is a whole copy of that page.
pub fn decode(number: Number, block: [u8]) -> Image? {
  if block.size != size { return none }
  body = block[..checksum_at]
  if block.le32(checksum_at) != checksum(number, body) { return none }
  image = try body.slice(2, 2 + Int(try body.le16(0)))
  Image.of(copy image)
}

test "a page reads back as it was written" (number: Number, image: Image) {
  expect decode(number, encode(number, image)) == image
}

test "the largest image fits" {
  image: Image = List.filled(4090, u8(7))
  expect decode(0, encode(0, image)) == image
}

test "a torn, cut or misplaced page is noticed" {
  before = encode(1, copy "before".bytes)
  after = encode(1, copy "after".bytes)
  expect decode(1, concat([after[..size / 2], before[size / 2..]])) is none
  expect decode(1, after[..size / 2]) is none
  expect decode(2, after) is none
}
