// Wraps a log record or a page table in its size and a checksum, so that one which a crash cut
// short or tore is never taken for whole. The checksum also covers the position in the file.
import crc
import ./drive { Drive }
import ./event { StoreFile }

pub const header_size = 12

fn checksum(at: Size, contents: [u8]) -> u32 {
  crc.crc32c(crc.crc32c(0, concat([u64(at).le_bytes(), u64(contents.size).le_bytes()])), contents)
}

pub fn wrap(at: Size, contents: [u8]) -> List<u8> {
  concat([u64(contents.size).le_bytes(), checksum(at, contents).le_bytes(), contents])
}

// Returns the contents of the envelope at that position, or none if no whole one is there.
pub fn read(drive: Drive, file: StoreFile, at: Size) -> List<u8>? {
  header = try drive.read(file, at, header_size)
  size = try Size.of(try header.le64(0))
  contents = try drive.read(file, at + header_size, size)
  if header.le32(8) != checksum(at, contents) { return none }
  contents
}
