// The book as bytes: a checksum, and then its entries.
import bytes { Bytes }
import crc
import ./book { Book }
import ./entry { Entry, SavedEntry }

data SavedBook { entries: List<SavedEntry> }
SavedBook is Bytes { is_saved = true }

const checksum_size = 4

pub fn encode(book: Book) -> List<u8> {
  with_checksum(SavedBook { entries: book.entries.map((_, kept) => kept.to_saved()) })
}

fn with_checksum(saved: SavedBook) -> List<u8> {
  body = bytes.encode(saved)
  concat([crc.crc32(0, body).le_bytes(), body])
}

// Returns none if the book is damaged, or holds play that the rules forbid.
pub fn decode(contents: [u8]) -> Book? {
  checksum = try contents.le32(0)
  body = contents[checksum_size..]
  if checksum != crc.crc32(0, body) { return none }

  var book = Book.new()
  for saved in (try bytes.try_decode<SavedBook>(body)).entries {
    book.add(Frozen.of(try Entry.from_saved(saved)))
  }

  book
}
