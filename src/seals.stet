// Ends a text with a mark and its checksum, so that damage to it shows.

import crc { crc32, crc32_of, crc32_shows_change }

const mark: u8 = '#'

// Every checksum is written this wide, so a text that ends inside one is refused.
const digits = 10

// The body can't have a mark of its own, or a part of it could pass for a whole text.
pub fn seal(body: Str) -> Text { "{body}#{checksum(body)}" }

// Returns the text's body, unless the text is damaged.
pub fn unseal(text: [u8]) -> [u8]? {
  claim (result is not none) == is_sealed(text)

  at = text.size - digits - 1
  if text.find(mark) != at { return none }
  if text[at + 1..] == checksum(text[..at]).bytes { text[..at] } else { none }
}

fn checksum(body: [u8]) -> Text { Int(crc32(0, body)).zero_pad(digits) }

pub spec fn is_sealed(text: [u8]) -> Bool {
  at = text.size - digits - 1
  at >= 0
    and text[at] == mark
    and not text[..at].has(mark)
    and text[at + 1..] == zero_padded(Int(crc32_of(0, text[..at])), digits)
}

pub proof fn a_cut_breaks_the_seal(text: [u8], size: Int) {
  require is_sealed(text), 0 <= size < text.size
  claim not is_sealed(text[..size])
}

pub proof fn a_change_breaks_the_seal(text: [u8], at: Int, byte: u8) {
  require is_sealed(text), 0 <= at < text.size, byte != text[at]
  claim not is_sealed(text.with_item_at(at, byte))

  size = text.size - digits - 1
  if at < size { crc32_shows_change(0, text[..size], at, byte) }
}
