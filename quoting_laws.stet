// Why quoting loses none of a text, so that no two texts have the same label. This file is only
// here for the prover, and has its own model of what a quoted text means. The code that reads one
// is `unquote`.

part of totalmap

internal type Expecting = opening_quote | character | escape | high_digit | low_digit(u8) | nothing
internal spec data Decoding { expecting: Expecting, value: List<u8> }

// Returns the text that a label stands for.
internal spec fn meaning_of(label: [u8]) -> [u8] {
  if label.size > 0 and label[0] == '"' { decoding(label).value } else { label }
}

// How far the decoding has got after the start of a quoted label.
internal spec fn decoding(text: [u8]) -> Decoding {
  last = text.last() else return Decoding { expecting: :opening_quote, value: [] }
  before = decoding(text[..text.size - 1])
  match (before.expecting, last) {
    (:opening_quote, '"') => Decoding { ..before, expecting: :character }
    (:character, '"') => Decoding { ..before, expecting: :nothing }
    (:character, '\\') => Decoding { ..before, expecting: :escape }
    (:escape, 'x') => Decoding { ..before, expecting: :high_digit }
    (:character | :escape, _) => Decoding { expecting: :character, value: before.value + [last] }
    (:high_digit, _) => Decoding { ..before, expecting: :low_digit(last) }
    (:low_digit(high), _) => Decoding {
      expecting: :character,
      value: before.value + [hex_byte(high, last)],
    }
    else => before
  }
}

internal spec fn hex_byte(high: u8, low: u8) -> u8 {
  u8((digit_of(high) * 16 + digit_of(low)) % 256)
}

// The text is a quoted label for this value, but for its closing quote.
internal spec fn is_open_label(text: [u8], value: [u8]) -> Bool {
  scan(text) == scan("\"") and decoding(text) == Decoding { expecting: :character, value }
}

proof fn plain_bytes_read_back(text: [u8], value: [u8], bytes: [u8]) {
  require every byte in bytes { byte is not '"' | '\\' }
  claim if is_open_label(text, value) { is_open_label(text + bytes, value + bytes) }

  if not bytes.is_empty() { plain_bytes_read_back(text, value, bytes[..bytes.size - 1]) }
}

proof fn escape_reads_back(text: [u8], value: [u8], byte: u8) {
  require byte is '"' | '\\'
  claim if is_open_label(text, value) { is_open_label(text + ['\\', byte], value + [byte]) }
}

proof fn hex_reads_back(text: [u8], value: [u8], high: u8, low: u8) {
  require digit_of(high) < 16 and digit_of(low) < 16
  claim if is_open_label(text, value) {
    is_open_label(text + ['\\', 'x', high, low], value + [hex_byte(high, low)])
  }
}
