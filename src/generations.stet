// Counts generations (세) from the founder, who is the first.
import ./entries { Kind, Link }
import ./register { Person, Register }

// Returns each person's generation, or none where it would be a guess. `founder` is a person.
pub fn count(register: Register, founder: Size) -> List<Int?> {
  var generations = List<Int?>()
  for at, person in register.people {
    generations.push(if at == founder { 1 } else { generation_of(register, person, generations) })
  }

  generations
}

fn generation_of(register: Register, person: Person, earlier: [Int?]) -> Int? {
  if missing_line(register, person) is not none { return none }

  counted = counted_links(register, person)
  above = try earlier[(try counted.first()).parent]
  if counted.all(link => earlier[link.parent] == above) { above + 1 } else { none }
}

// The links on the declared line. If no line is declared, or both are, then every link counts.
fn counted_links(register: Register, person: Person) -> List<Link> {
  is_declared = register.declares(person, :birth) or register.declares(person, :adoptive)
  person.parents.filter(link => not is_declared or register.declares(person, link.kind))
}

// A line that's declared, but on which no branch gives a parent.
fn missing_line(register: Register, person: Person) -> Kind? {
  for line in [Kind.birth, :adoptive] {
    if register.declares(person, line) and not person.has_parent(line) { return line }
  }

  none
}
