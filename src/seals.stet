// Ends a text with a mark and its checksum, so that damage to it shows.

import crc { crc32 }

const mark: u8 = '#'

// Every checksum is written this wide, so a text that ends inside one is refused.
const digits = 10

// The body can't have a mark of its own, or a part of it could pass for a whole text.
pub fn seal(body: Str) -> Text { "{body}#{checksum(body)}" }

// Returns the text's body, unless the text is damaged.
pub fn unseal(text: [u8]) -> [u8]? {
  at = try text.find(mark)
  if text[at + 1..] == checksum(text[..at]).bytes { text[..at] } else { none }
}

fn checksum(body: [u8]) -> Text { Int(crc32(0, body)).zero_pad(digits) }
