// How records are laid out in pages. A page has four slots, so that a short script fills several
// pages. A record takes one slot, or a chain of them if it's long, so it can have any size.
import bytes { Bytes }
import ./drive { Damaged }
import ./page

pub const per_page = 4
pub const piece_size = 1000

// Slots are numbered through the whole store: page 0 has slots 0 to 3, and so on.
pub type Number = Size

pub data Record { key: Text, value: Text }

pub Record is Bytes { is_saved = true }

// Part of a record's bytes, and the slot that has the next part.
pub data Piece { is_first: Bool, next: Number?, bytes: List<u8> }

pub data Slots { pieces: List<Piece?> } where pieces.size == per_page

Slots is Bytes { is_saved = true }

pub fn page_of(slot: Number) -> page.Number { slot / per_page }

pub fn decode(number: page.Number, image: page.Image) -> Slots {
  if image.is_empty() { return Slots { pieces: List.filled(per_page, none) } }
  bytes.try_decode<Slots>(image) else fail Damaged { problem: "page {number} has no slots" }
}

pub fn Slots.encode(self) -> page.Image { bytes.encode(self) }

test "the largest pieces fit in a page" {
  piece = Piece { is_first: true, next: Size.largest(), bytes: List.filled(piece_size, u8(255)) }
  slots = Slots { pieces: List.filled(per_page, some(piece)) }
  expect decode(0, slots.encode()) == slots
}
