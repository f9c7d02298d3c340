// Finds where the labeled UUIDs and dates are in what the caller says.
import ./ids { Ids, Name }
import ./matcher { Matcher, Symbol, said_for }
import ./recording { Piece, Step }
import ./track { input_of }

// A mark that's held to its label, with its place among a pattern's symbols.
pub data Slot { name: Name, start: Int, end: Int }

pub spec fn id_name(step: Step) -> Name? {
  :input(:mark(mark, some(label))) = step else return none
  if mark is :uuid | :date { Name { mark, label } } else { none }
}

// The part of `heard` that stands for one of the steps.
pub spec fn said_at(steps: [Step], heard: [u8], at: Int) -> [u8] {
  if not 0 <= at < steps.size { return [] }
  said_for(input_of(steps), heard, input_of(steps[..at]).size, input_of(steps[..at + 1]).size)
}

// Whether each ID in the first `count` steps has been admitted, as the bytes that were said for it.
pub spec fn are_admitted(given: Ids, steps: [Step], heard: [u8], count: Int) -> Bool {
  every at, step in steps {
    if at < count and id_name(step) is some(name) {
      given.given.get(name) is some(id) and id == said_at(steps, heard, at)
    }
  }
}

// Whether an argument fits its pieces, and each ID in it has been admitted.
pub spec fn is_admitted_argument(given: Ids, pieces: [Piece], argument: [u8]) -> Bool {
  steps = pieces.map(piece => Step.input(piece))
  matcher.fits(input_of(steps), argument) and are_admitted(given, steps, argument, steps.size)
}

// Whether every ID in the steps has its slot.
pub spec fn cover(slots: [Slot], steps: [Step]) -> Bool {
  every at, step in steps {
    if id_name(step) is some(name) {
      any slot in slots {
        slot.name == name
          and slot.start == input_of(steps[..at]).size
          and slot.end == input_of(steps[..at + 1]).size
      }
    }
  }
}

// Whether the slots are in order, and each is whole as soon as its last symbol has a byte.
pub spec fn lie_in(slots: [Slot], pattern: [Symbol]) -> Bool {
  every at, slot in slots {
    0 <= slot.start < slot.end <= pattern.size
      and pattern[slot.end - 1] is not :run(_)
      and every earlier in 0..at { slots[earlier].end <= slot.start }
  }
}

pub spec fn Slot.is_admitted(self, given: Ids, input: Matcher) -> Bool {
  @end <= input.matched
    and given.given.get(@name) is some(id)
    and id == said_for(input.pattern, input.heard, @start, @end)
}

pub fn find(steps: [Step]) -> List<Slot> {
  claim cover(result, steps) and lie_in(result, input_of(steps))

  var slots = List<Slot>(), size = 0
  for at, step in steps {
    invariant size == input_of(steps[..at]).size
    invariant lie_in(slots, input_of(steps[..at]))

    :input(piece) = step else continue
    start = size
    size += piece.symbol_count()
    if piece is :mark(mark, some(label)) and ids.is_binding(mark) {
      slots.push(Slot { name: Name { mark, label }, start, end: size })
    }
  }

  slots
}

// Takes note of the IDs in an argument. Returns false if it doesn't fit, or one of them is wrong.
pub fn admit_argument(edit given: Ids, pieces: [Piece], argument: [u8]) -> Bool {
  claim if result { is_admitted_argument(given, pieces, argument) }
  claim given.keeps(old given)

  steps = pieces.map(piece => Step.input(piece))
  whole = matcher.whole_match(track.pattern_of(steps), argument) else return false
  slots = find(steps)
  for slot in slots {
    if not given.admit(slot.name, whole.bytes_for(slot.start, slot.end)) { return false }
  }

  proof slots_stand_for_steps(slots, given, steps, whole, steps.size)
  true
}

pub proof fn slots_stand_for_steps(
  slots: [Slot],
  given: Ids,
  steps: [Step],
  input: Matcher,
  count: Int,
) {
  require 0 <= count <= steps.size, input.pattern == input_of(steps), cover(slots, steps)
  require input_of(steps[..count]).size <= input.matched
  require every slot in slots { slot.end > input.matched or slot.is_admitted(given, input) }
  claim are_admitted(given, steps, input.heard, count)
}
