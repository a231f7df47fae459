// How a listed value's label is read back, which shows that no two texts have the same one. This
// file is only here for the prover.

part of totalmap

internal type Expecting = opening_quote | character | escape | high_digit | low_digit(u8) | nothing
internal spec data Reading { expecting: Expecting, value: List<u8> }

// Returns the text that a label stands for.
internal spec fn unquoted(label: [u8]) -> [u8] {
  if label.size > 0 and label[0] == '"' { reading(label).value } else { label }
}

// How far a reader has got after the start of a quoted label.
internal spec fn reading(text: [u8]) -> Reading {
  last = text.last() else return Reading { expecting: :opening_quote, value: [] }
  before = reading(text[..text.size - 1])
  match (before.expecting, last) {
    (:opening_quote, '"') => Reading { ..before, expecting: :character }
    (:character, '"') => Reading { ..before, expecting: :nothing }
    (:character, '\\') => Reading { ..before, expecting: :escape }
    (:escape, 'x') => Reading { ..before, expecting: :high_digit }
    (:character | :escape, _) => Reading { expecting: :character, value: before.value + [last] }
    (:high_digit, _) => Reading { ..before, expecting: :low_digit(last) }
    (:low_digit(high), _) => Reading {
      expecting: :character,
      value: before.value + [hex_byte(high, last)],
    }
    else => before
  }
}

internal spec fn hex_byte(high: u8, low: u8) -> u8 {
  u8((digit_of(high) * 16 + digit_of(low)) % 256)
}

// The text is a quoted label for this value, but for its closing quote.
internal spec fn is_open_label(text: [u8], value: [u8]) -> Bool {
  scan(text) == scan("\"") and reading(text) == Reading { expecting: :character, value }
}

proof fn plain_bytes_read_back(text: [u8], value: [u8], bytes: [u8]) {
  require every byte in bytes { byte is not '"' | '\\' }
  claim if is_open_label(text, value) { is_open_label(text + bytes, value + bytes) }

  if not bytes.is_empty() { plain_bytes_read_back(text, value, bytes[..bytes.size - 1]) }
}

proof fn escape_reads_back(text: [u8], value: [u8], byte: u8) {
  require byte is '"' | '\\'
  claim if is_open_label(text, value) { is_open_label(text + ['\\', byte], value + [byte]) }
}

proof fn hex_reads_back(text: [u8], value: [u8], high: u8, low: u8) {
  require digit_of(high) < 16 and digit_of(low) < 16
  claim if is_open_label(text, value) {
    is_open_label(text + ['\\', 'x', high, low], value + [hex_byte(high, low)])
  }
}
