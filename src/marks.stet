// Marks stand for details that change from run to run, such as dates.
import ./matcher { Class, Symbol }

// In a shape, 9 is a digit and f is a hex digit. A mark with a `run` has no fixed length.
pub table Mark | shape: Str = "" | run: Class? = none {
  date         | "9999-99-99"
  time         | "99:99:99"
  uuid         | "ffffffff-ffff-ffff-ffff-ffffffffffff"
  number       | _               | :digit
  hex          | _               | :hex_digit
  word         | _               | :non_space
  text         | _               | :in_line
}

// A name for what a mark matched, by which a reply can repeat it.
pub type Label = Text
  where not it.is_empty()
    and it.bytes.all(byte => byte.is_letter() or byte.is_digit() or byte == '_')

// Only what follows an open-ended mark shows that all of it has arrived.
pub fn Mark.is_open_ended(self) -> Bool { @run is not none }

table shape_symbol(byte: u8) -> Symbol {
  '9'  => :one(:digit)
  'f'  => :one(:hex_digit)
  else => :exact(byte)
}

pub spec fn symbols_of(mark: Mark) -> [Symbol] {
  if mark.run is some(class) { [:run(class)] } else { mark.shape.bytes.map(shape_symbol) }
}

pub fn Mark.symbols(self) -> List<Symbol> {
  claim result == symbols_of(self)

  if @run is some(class) { [:run(class)] } else { @shape.bytes.map(shape_symbol) }
}

test "each mark fits its own kind of detail, and no other" {
  examples: List<(Mark, Str, Str)> = [
    (:date, "2027-01-06", "2027/01/06"),
    (:time, "23:59:01", "23:59"),
    (:uuid, "123e4567-E89B-12d3-a456-426614174000", "123e4567-e89b-12d3-a456-42661417400g"),
    (:number, "042", "4a"),
    (:hex, "c0FFee", "0x1"),
    (:word, "/tmp/é.txt", "a b"),
    (:text, "Wed 6 Jan", "a\nb"),
  ]
  for (mark, good, bad) in examples {
    expect matcher.whole_match(mark.symbols(), good) is not none
    expect matcher.whole_match(mark.symbols(), each(bad, "")) is none
  }
}
