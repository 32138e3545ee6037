// Counts generations (세) from the founder, who is the first.
import ./entries { Kind, Link }
import ./register { Person, Register }

// Returns each person's generation, or none where it would be a guess. `founder` is a person.
pub fn count(register: Register, founder: Size) -> List<Int?> {
  claim result.size == register.people.size
  claim every at, person in register.people {
    if at == founder {
      result[at] == 1
    } else {
      is_counted_rightly(register, person, result, result[at])
    }
  }

  // Nobody's number is at odds with their parent on a line that was declared or chosen.
  claim every at, person in register.people {
    every link in person.parents {
      if at != founder
          and result[at] is some(generation)
          and is_declared(register, person, link.kind) {
        result[link.parent] is some(above) and generation == above + 1
      }
    }
  }

  var generations = List<Int?>()
  for at, person in register.people {
    generations.push(if at == founder { 1 } else { generation_of(register, person, generations) })
  }

  generations
}

spec fn is_declared(register: Register, person: Person, line: Kind) -> Bool {
  if person.chosen_line is not none { return person.chosen_line == line }

  any at in person.entries {
    at < register.groups.entries.size and register.groups.entries[at].declared_line == line
  }
}

spec fn is_on_line(register: Register, person: Person, kind: Kind) -> Bool {
  is_declared(register, person, kind)
    or not (is_declared(register, person, :birth) or is_declared(register, person, :adoptive))
}

// Whether the person has a parent on every declared line, and all the parents who count are of
// generation `above`.
spec fn stands_below(register: Register, person: Person, generations: [Int?], above: Int) -> Bool {
  not person.parents.is_empty()
    and (not is_declared(register, person, :birth)
      or any link in person.parents { link.kind == :birth })
    and (not is_declared(register, person, :adoptive)
      or any link in person.parents { link.kind == :adoptive })
    and every link in person.parents {
      if is_on_line(register, person, link.kind) {
        link.parent < generations.size
          and generations[link.parent] is some(number)
          and number == above
      }
    }
}

pub spec fn is_counted_rightly(
  register: Register,
  person: Person,
  generations: [Int?],
  generation: Int?,
) -> Bool {
  if generation is some(number) {
    stands_below(register, person, generations, number - 1)
  } else {
    every above: Int { not stands_below(register, person, generations, above) }
  }
}

fn generation_of(register: Register, person: Person, earlier: [Int?]) -> Int? {
  claim is_counted_rightly(register, person, earlier, result)

  if missing_line(register, person) is not none { return none }

  counted = counted_links(register, person)
  above = try earlier[(try counted.first()).parent]
  if counted.all(link => earlier[link.parent] == above) { above + 1 } else { none }
}

// The links on the declared line. If no line is declared, or both are, then every link counts.
fn counted_links(register: Register, person: Person) -> List<Link> {
  has_line = register.declares(person, :birth) or register.declares(person, :adoptive)
  person.parents.filter(link => not has_line or register.declares(person, link.kind))
}

// A line that's declared, but on which no branch gives a parent.
fn missing_line(register: Register, person: Person) -> Kind? {
  for line in [Kind.birth, :adoptive] {
    if register.declares(person, line) and not person.has_parent(line) { return line }
  }

  none
}
