// Matches bytes against a pattern as they arrive.

pub type Class = digit | hex_digit | non_space | in_line

pub type Symbol =
  | exact(u8)
  | one(Class)  // one byte of the class
  | run(Class)  // one byte of the class or more

pub table is_in(class: Class, byte: u8) -> Bool {
  :digit     | '0'..='9'                           => true
  :hex_digit | '0'..='9' or 'a'..='f' or 'A'..='F' => true
  :non_space | ' ' or '\t' or '\r' or '\n'         => false
  :in_line   | '\r' or '\n'                        => false
  :non_space | _                                   => true
  :in_line   | _                                   => true
  _          | _                                   => false
}

pub fn accepts(symbol: Symbol, byte: u8) -> Bool {
  match symbol {
    :exact(expected) => byte == expected
    :one(class) | :run(class) => is_in(class, byte)
  }
}

// Whether `bytes` are a way to say the whole of `pattern`.
pub spec fn fits(pattern: [Symbol], bytes: [u8]) -> Bool {
  claim if result { bytes.size >= pattern.size }

  symbol = pattern.last() else return bytes.size == 0
  byte = bytes.last() else return false
  earlier = bytes[..bytes.size - 1]
  match symbol {
    :exact(expected) => byte == expected and fits(pattern[..pattern.size - 1], earlier)
    :one(class) => is_in(class, byte) and fits(pattern[..pattern.size - 1], earlier)
    :run(class) =>
      is_in(class, byte) and (fits(pattern[..pattern.size - 1], earlier) or fits(pattern, earlier))
  }
}

// How many symbols `bytes` get through, or none if they stray from the pattern. A run ends at the
// first byte that the next symbol accepts.
pub spec fn progress(pattern: [Symbol], bytes: [u8]) -> Int? {
  claim if result is some(count) { 0 <= count <= pattern.size }

  byte = bytes.last() else return 0
  count = try progress(pattern, bytes[..bytes.size - 1])
  if count < pattern.size and fits(pattern[count..count + 1], [byte]) { return count + 1 }
  if count > 0 and pattern[count - 1] is :run(class) and is_in(class, byte) { return count }
  none
}

// How many of the bytes come before any that gets beyond the pattern's first `count` symbols.
pub spec fn size_within(pattern: [Symbol], bytes: [u8], count: Int) -> Int {
  claim 0 <= result <= bytes.size

  if bytes.is_empty() or (progress(pattern, bytes) is some(reached) and reached <= count) {
    return bytes.size
  }

  size_within(pattern, bytes[..bytes.size - 1], count)
}

// Those of the bytes that stand for the symbols in `start..end`.
pub spec fn said_for(pattern: [Symbol], bytes: [u8], start: Int, end: Int) -> [u8] {
  from = size_within(pattern, bytes, start)
  bytes[from..max(from, size_within(pattern, bytes, end))]
}

pub type Matcher {
  pub readonly pattern: List<Symbol>,
  pub readonly heard: List<u8>,
  pub readonly matched: Size,  // how many of the pattern's symbols have arrived
  repeats: List<Size> = [],    // what `matched` was at each byte of a run after its first
}
  claim @matched <= @pattern.size and fits(@pattern[..@matched], @heard)
  // Only the bytes count, and not how they were split.
  claim progress(@pattern, @heard) == @matched
  claim @heard.size == @matched + @repeats.size
  claim every at, repeat in @repeats {
    repeat <= @matched and every earlier in 0..at { @repeats[earlier] <= repeat }
  }
  claim every count in 0..=@matched {
    size_within(@pattern, @heard, count) == count + @repeats.count(repeat => repeat <= count)
  }

// Whether it has only heard more since, which moves the end of no symbol but a run that was last.
pub spec fn Matcher.continues(self, earlier: Matcher) -> Bool {
  @pattern == earlier.pattern
    and earlier.heard.is_prefix_of(@heard)
    and earlier.matched <= @matched
    and every count in 0..=earlier.matched {
      (count == earlier.matched and @pattern.get(count - 1) is some(:run(_)))
        or size_within(@pattern, @heard, count) == size_within(@pattern, earlier.heard, count)
    }
}

pub fn Matcher.new(take pattern: List<Symbol>) -> Matcher {
  claim result.pattern == old pattern and result.heard.is_empty() and result.matched == 0

  Matcher { pattern, heard: [], matched: 0 }
}

pub fn Matcher.is_complete(self) -> Bool { @matched == @pattern.size }

// Returns the bytes that matched the symbols in `start..end`.
pub fn Matcher.bytes_for(self, start: Int, end: Int) -> [u8] {
  claim if 0 <= start <= end <= @matched { result == said_for(@pattern, @heard, start, end) }

  @heard[@size_of_first(start)..@size_of_first(end)]
}

fn Matcher.size_of_first(self, symbols: Int) -> Int {
  claim if 0 <= symbols <= @matched { result == size_within(@pattern, @heard, symbols) }

  symbols + @repeats.partition_point(matched => matched <= symbols)
}

// Takes bytes up to the first that strays from the pattern, and returns how many it took.
pub fn Matcher.hear(edit self, bytes: [u8]) -> Size {
  claim result <= bytes.size and @heard == old @heard + bytes[..result]
  claim if result < bytes.size { progress(@pattern, @heard + [bytes[result]]) is none }
  claim @continues(old self) and @matched <= old @matched + result

  for at, byte in bytes {
    if not @hear_byte(byte) { return at }
  }

  bytes.size
}

fn Matcher.hear_byte(edit self, byte: u8) -> Bool {
  claim result == (progress(@pattern, old @heard + [byte]) is not none)
  claim @heard == if result { old @heard + [byte] } else { old @heard }
  claim @continues(old self) and @matched <= old @matched + 1

  if @matched < @pattern.size and accepts(@pattern[@matched], byte) {
    @matched += 1
  } else if @matched > 0 and @pattern[@matched - 1] is :run(class) and is_in(class, byte) {
    @repeats.push(@matched)
  } else {
    return false
  }

  @heard.push(byte)
  true
}

// Returns the finished matcher if `bytes` are the whole of `pattern`.
pub fn whole_match(take pattern: List<Symbol>, bytes: [u8]) -> Matcher? {
  claim if result is some(whole) {
    whole.pattern == old pattern and whole.heard == bytes and whole.is_complete()
  }

  var matcher = Matcher.new(pattern)
  if matcher.hear(bytes) == bytes.size and matcher.is_complete() { matcher } else { none }
}

// Where nothing is marked as changing, only the recorded bytes themselves will do.
pub proof fn exact_patterns_fit_only_their_bytes(pattern: [Symbol], bytes: [u8]) {
  require pattern.all(symbol => symbol is :exact(_))
  claim fits(pattern, bytes) == (pattern == bytes.map(byte => Symbol.exact(byte)))

  if pattern.size > 0 and bytes.size > 0 {
    exact_patterns_fit_only_their_bytes(pattern[..pattern.size - 1], bytes[..bytes.size - 1])
  }
}

// Whether `bytes` begin with a way to say the whole of `pattern`.
pub spec fn begins_with(bytes: [u8], pattern: [Symbol]) -> Bool {
  fits(pattern, bytes) or (bytes.size > 0 and begins_with(bytes[..bytes.size - 1], pattern))
}

// Whoever has said a pattern has said each of its beginnings.
pub proof fn beginnings_were_said(pattern: [Symbol], bytes: [u8], count: Int) {
  require fits(pattern, bytes), 0 <= count <= pattern.size
  claim begins_with(bytes, pattern[..count])

  if count == pattern.size { return }
  earlier = bytes[..bytes.size - 1]
  if fits(pattern, earlier) {
    beginnings_were_said(pattern, earlier, count)
  } else {
    beginnings_were_said(pattern[..pattern.size - 1], earlier, count)
  }
}
