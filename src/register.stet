// The merged family tree. Each person keeps their entries as submitted, and all of their links.
import graph
import ./dates { Date }
import ./elements { Invalid }
import ./entries { Entry, Kind, Link }
import ./groups { Groups }
import ./names { Name }

pub data Person {
  entries: List<Size> = [],
  parents: List<Link> = [],   // Here a link's parent is a position among the people.
  chosen_line: Kind? = none,  // from an editor's answer
}

pub fn Person.has_parent(self, kind: Kind) -> Bool { @parents.any(link => link.kind == kind) }

// Parents come before their children in `people`.
pub type Register {
  pub readonly groups: Groups,
  pub readonly person_of: List<Size>,  // for each entry
  pub readonly people: List<Person>,
}
  claim @person_of.size == @groups.entries.size
  claim every person in @person_of { person < @people.size }

  // The people are exactly the groups.
  claim every first, ours in @person_of {
    every second, theirs in @person_of {
      (ours == theirs) == (@groups.leaders[first] == @groups.leaders[second])
    }
  }

  // Each entry is listed under its person, and under nobody else.
  claim every at, person in @person_of { @people[person].entries.has(at) }
  claim every at, person in @people {
    every entry in person.entries { entry < @person_of.size and @person_of[entry] == at }
  }

  // Every link that an entry gives is kept, as the same kind of link, and none is invented.
  claim every at, entry in @groups.entries {
    every link in entry.parents {
      link.parent < @person_of.size and @people[@person_of[at]].parents.has(Link {
        kind: link.kind,
        parent: @person_of[link.parent],
      })
    }
  }
  claim every person in @people {
    every link in person.parents { is_given(@groups.entries, @person_of, person.entries, link) }
  }

  claim every at, person in @people {
    every link in person.parents { link.parent < at }
  }

spec fn is_given(all: [Entry], person_of: [Size], own: [Size], link: Link) -> Bool {
  any entry in own {
    entry < all.size and any given in all[entry].parents {
      given.kind == link.kind
        and given.parent < person_of.size
        and person_of[given.parent] == link.parent
    }
  }
}

// Whether the entry's person has this link, to the person of the entry that it names.
pub spec fn Register.has_link(self, entry: Size, link: Link) -> Bool {
  @person_of.get(entry) is some(child)
    and @person_of.get(link.parent) is some(parent)
    and @people[child].parents.has(Link { kind: link.kind, parent })
}

// Each person in `line` is followed by one of their parents, by birth or by adoption.
pub proof fn nobody_is_their_own_ancestor(register: Register, line: [Size]) {
  require line.size >= 2
  require every person in line { person < register.people.size }
  require every at in 1..line.size {
    register.people[line[at - 1]].parents.any(link => link.parent == line[at])
  }

  claim line[line.size - 1] < line[0]

  if line.size > 2 { nobody_is_their_own_ancestor(register, line[1..]) }
}

pub fn Register.of(take groups: Groups) -> Register {
  claim identical(result.groups, old groups)
  claim every person in result.people { person.chosen_line is none }

  (person_of, count) = number_parents_first(groups)
  var people = List<Person>()
  for at, own in entries_by_person(person_of, count) {
    parents = links_of(groups.entries, person_of, own)
    if parents.any(link => link.parent >= at) { panic("a parent is numbered before their child") }

    people.push(Person { entries: own, parents })
  }

  Register { groups, person_of, people }
}

fn entries_by_person(person_of: [Size], count: Size) -> List<List<Size>> {
  claim result.size == count
  claim every at, person in person_of { person < count and result[person].has(at) }
  claim every person, own in result {
    every at in own { at < person_of.size and person_of[at] == person }
  }

  var by_person = List.filled(count, List<Size>())
  for at, person in person_of { by_person[person].push(at) }
  by_person
}

// The links from one person's entries, each once, and each to a person.
fn links_of(all: [Entry], person_of: [Size], own: [Size]) -> List<Link> {
  claim every entry in own {
    every link in all[entry].parents {
      link.parent < person_of.size
        and result.has(Link { kind: link.kind, parent: person_of[link.parent] })
    }
  }

  claim every link in result { is_given(all, person_of, own, link) }

  var links = List<Link>()
  for entry in own {
    for link in all[entry].parents {
      links.push_unique(Link { kind: link.kind, parent: person_of[link.parent] })
    }
  }

  links
}

// Returns each entry's person, and how many people there are.
fn number_parents_first(groups: Groups) -> (List<Size>, Size) {
  claim result.0.size == groups.leaders.size
  claim every person in result.0 { person < result.1 }
  claim every first, ours in result.0 {
    every second, theirs in result.0 {
      (ours == theirs) == (groups.leaders[first] == groups.leaders[second])
    }
  }

  var numbers = Map<Size, Size>()
  for leader in parents_first(groups) {
    invariant every _, number in numbers { number < numbers.size }
    invariant every first, ours in numbers {
      every second, theirs in numbers { ours != theirs or first == second }
    }

    if numbers.has(leader) { panic("the order has each leader once") }
    numbers[leader] = numbers.size
  }

  (groups.leaders.map(leader => numbers[leader]), numbers.size)
}

// The groups' leaders.
fn parents_first(groups: Groups) -> List<Size> {
  parents = graph.Graph.of(groups.members, (edges, members) => {
    for member in members {
      for link in groups.entries[member].parents { edges.add(groups.leaders[link.parent]) }
    }
  })

  order = parents.reverse_toposort() catch _ {
    panic("neither a submission nor a merge has a loop")
  }

  order.map(node => Size(node)).filter(entry => groups.leaders[entry] == entry)
}

pub fn Register.entries(self) -> [Entry] { @groups.entries }

// Gives each of these entries' people that line. Fails if someone is given both, or one on which
// they have no parent.
pub fn Register.choose_lines(edit self, lines: [(Size, Kind)]) {
  claim identical(@groups, old @groups) and @person_of == old @person_of
  claim succeeds or not lines.is_empty()
  claim if succeeds {
    every (entry, line) in lines {
      entry < @person_of.size
        and @people[@person_of[entry]].chosen_line == line
        and @people[@person_of[entry]].has_parent(line)
    }
  }

  // Nobody else's line changes.
  claim @people.size == (old @people).size
  claim every at, person in @people {
    person.chosen_line == (old @people)[at].chosen_line
      or any (entry, line) in lines { @person_of.get(entry) == at and person.chosen_line == line }
  }

  for (entry, line) in lines {
    person = @person_of[entry]
    id = @entries()[entry].full_id()
    if (@people[person].chosen_line else line) != line {
      (other, theirs) = lines.first_where(((at, _)) => @person_of[at] == person)
        else panic("an earlier answer chose the other line")
      fail Invalid {
        reason: "the answers give one person both lines: {theirs.name} for {@entries()[other].full_id()}, and {line.name} for {id}",
      }
    }

    if not @people[person].has_parent(line) {
      fail Invalid {
        reason: "an answer gives {id} the {line.name} line, but that person has no {line.name} parent",
      }
    }

    @people[person].chosen_line = line
  }
}

// Whether the person's generation is counted along this line, by an answer or else by what any of
// their branches says.
pub fn Register.declares(self, person: Person, line: Kind) -> Bool {
  if person.chosen_line is some(chosen) { return line == chosen }

  person.entries.any(at => @entries()[at].declared_line == line)
}

// The name that the register shows for a person who has these entries.
pub fn shown_name(own: [Entry]) -> Name {
  // Each spelling is one that a branch wrote, and a script is left out only if no branch gave it.
  claim if result.hangul is none {
    every entry in own { entry.name.hangul is none }
  } else {
    any entry in own { entry.name.hangul == result.hangul }
  }

  claim if result.hanja is none {
    every entry in own { entry.name.hanja is none }
  } else {
    any entry in own { entry.name.hanja == result.hanja }
  }

  Name {
    hangul: own.filter_map(entry => entry.name.hangul).first(),
    hanja: own.filter_map(entry => entry.name.hanja).first(),
  }
}

// The dates that the register shows for a person.
pub fn Register.born(self, person: Person) -> Date? {
  claim result is none or any at in person.entries { @entries()[at].born == result }

  fullest(person.entries.filter_map(at => @entries()[at].born))
}

pub fn Register.died(self, person: Person) -> Date? {
  claim result is none or any at in person.entries { @entries()[at].died == result }

  fullest(person.entries.filter_map(at => @entries()[at].died))
}

fn fullest(dates: [Date]) -> Date? { dates.min_by(date => (date.day is none, date.month is none)) }
