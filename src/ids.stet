// The UUIDs and dates that the caller has given under each label, which it's held to from then on.
import ./marks { Label, Mark }

// Marks of different kinds have nothing to do with each other, even if they share a label.
pub data Name { mark: Mark, label: Label }

pub type Ids {
  pub readonly given: Map<Name, List<u8>> = Map(),
  uuid_names: Map<List<u8>, Name> = Map(),
}
  // No UUID has two names.
  claim every name, detail in @given { name.mark is not :uuid or @uuid_names.get(detail) == name }
  claim every detail, name in @uuid_names { name.mark is :uuid and @given.get(name) == detail }

pub fn Ids.new() -> Ids { Ids {} }

pub spec fn Ids.keeps(self, earlier: Ids) -> Bool {
  every name, detail in earlier.given { @given.get(name) == detail }
}

// Whether a labeled mark of this kind has to match the same bytes each time.
pub fn is_binding(mark: Mark) -> Bool { mark is :uuid | :date }

// Returns the name whose detail rules out `said`, which may be only the start of a detail.
pub fn Ids.rival(self, name: Name, said: [u8]) -> Name? {
  if @given.get(name) is some(detail) {
    return if detail.starts_with(said) { none } else { name }
  }

  if name.mark is :uuid { @uuid_names.get(said) } else { none }
}

// Takes note of a whole detail, unless an earlier one rules it out.
pub fn Ids.admit(edit self, name: Name, detail: [u8]) -> Bool {
  // It's refused just if its name stands for other bytes, or it's a UUID that has another name.
  claim result == every other, earlier in old @given {
    if other == name {
      earlier == detail
    } else {
      not (name.mark is :uuid and other.mark is :uuid and earlier == detail)
    }
  }

  // No ID is ever changed or forgotten.
  claim every other: Name {
    @given.get(other) == if result and other == name { detail } else { (old @given).get(other) }
  }

  if @given.get(name) is some(earlier) { return earlier == detail }

  if name.mark is :uuid {
    if @uuid_names.has(detail) { return false }
    @uuid_names[detail] = name
  }

  @given[name] = detail
  true
}
