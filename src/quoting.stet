// Writes any bytes as a quoted string that's safe to print and to edit, and reads them back.

pub type QuoteError = unclosed | bad_escape

table escape_letter(byte: u8) -> u8? {
  '\n' => 'n'
  '\r' => 'r'
  '\t' => 't'
  '"'  => '"'
  '\\' => '\\'
  else => none
}

table escaped_byte(letter: u8) -> u8? {
  'n'  => '\n'
  'r'  => '\r'
  't'  => '\t'
  '"'  => '"'
  '\\' => '\\'
  else => none
}

const hex_digits = "0123456789abcdef"

pub fn quote(bytes: [u8]) -> Text {
  var text = "\"", at = 0
  while at < bytes.size {
    byte = bytes[at]
    if escape_letter(byte) is some(letter) {
      text.push('\\')
      text.push(letter)
      at += 1
    } else if byte is ' '..='~' {
      text.push(byte)
      at += 1
    } else if bytes.decode_char(at) is some((char, size)) and not char.is_unsafe_to_print() {
      text.push_char(char)
      at += size
    } else {
      text.add("\\x")
      text.push(hex_digits[Int(byte / 16)])
      text.push(hex_digits[Int(byte % 16)])
      at += 1
    }
  }

  text.push('"')
  text
}

// Reads the quoted string that `text` starts with. Returns its bytes, and how much of `text` it
// took.
pub fn unquote(text: [u8]) -> (List<u8>, Int) {
  require text.starts_with("\"")

  var bytes = List<u8>(), at = 1
  loop {
    byte = text.get(at) else fail QuoteError.unclosed
    if byte == '"' { return (bytes, at + 1) }

    if byte != '\\' {
      bytes.push(byte)
      at += 1
    } else if text.get(at + 1) == 'x' {
      bytes.push(hex_byte(text, at + 2) else fail QuoteError.bad_escape)
      at += 4
    } else {
      letter = text.get(at + 1) else fail QuoteError.unclosed
      bytes.push(escaped_byte(letter) else fail QuoteError.bad_escape)
      at += 2
    }
  }
}

fn hex_byte(text: [u8], at: Int) -> u8? {
  digits = try text.slice(at, at + 2)
  u8.of(try digits.parse_digits(16))
}

expect quote("é \"a\"\\\r\n") == `"é \"a\"\\\r\n"`
expect quote([0, 0x1b, 0x7f, 0xff]) == `"\x00\x1b\x7f\xff"`
expect unquote(`"a`) fails :unclosed
expect unquote(`"\q"`) fails :bad_escape
expect unquote(`"\x4"`) fails :bad_escape

test "any bytes read back, whatever follows them" (bytes: List<u8>, rest: Text) {
  quoted = quote(bytes)
  expect unquote(quoted + rest) == (bytes, quoted.size)
  expect quoted.chars.all(char => not char.is_unsafe_to_print())
}
