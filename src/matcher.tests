// In these patterns, # is a run of digits, ? is one digit, and * is the rest of a line.
fn matcher_for(pattern: Str) -> Matcher {
  Matcher.new(pattern.bytes.map(byte => match byte {
    '#' => Symbol.run(:digit)
    '?' => Symbol.one(:digit)
    '*' => Symbol.run(:in_line)
    else => Symbol.exact(byte)
  }))
}

// Returns how many bytes were taken, and whether they complete the pattern.
fn outcome(pattern: Str, input: Str) -> (Int, Bool) {
  var matcher = matcher_for(pattern)
  taken = matcher.hear(input)
  (taken, matcher.is_complete())
}

test "matching stops at the first byte that strays" {
  expect outcome("abc", "abc") == (3, true)
  expect outcome("abc", "ab") == (2, false)
  expect outcome("abc", "axc") == (1, false)
  expect outcome("abc", "abcd") == (3, true)
  expect outcome("", "a") == (0, true)
}

test "a run takes one byte or more, and ends where the next symbol fits" {
  expect outcome("a#b", "a123b") == (5, true)
  expect outcome("a#b", "ab") == (1, false)
  expect outcome("a?b", "a12b") == (2, false)
  expect outcome("*;\n", "x y;\n") == (5, true)
  expect outcome("*;\n", "x;y;\n") == (2, false)
  expect outcome("*;\n", "x\n;\n") == (1, false)
}

table Letter | byte: u8 {
  a          | 'a'
  one        | '1'
  newline    | '\n'
}

test "a byte at a time is the same as all at once" (letters: List<Letter>) {
  input = letters.map(letter => letter.byte)
  var whole = matcher_for(each("a#\n*\n", "*1a?", "#a#"))
  var split = copy whole
  taken = whole.hear(input)
  for byte in input {
    if split.hear([byte]) == 0 { break }
  }

  expect split == whole and split.heard == input[..taken]
}

test "each symbol's bytes can be found" {
  var matcher = matcher_for("#,#?;*")
  expect matcher.hear("123,45;to do") == 12
  expect matcher.bytes_for(0, 1) == "123".bytes and matcher.bytes_for(2, 3) == "4".bytes
  expect matcher.bytes_for(1, 5) == ",45;".bytes and matcher.bytes_for(5, 6) == "to do".bytes
}
