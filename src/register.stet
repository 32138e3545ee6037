// The merged family tree. Each person keeps their entries as submitted, and all of their links.
import graph
import ./entries { Entry, Kind, Link }
import ./groups { Groups }

// Here a link's parent is a position among the people.
pub data Person { entries: List<Size> = [], parents: List<Link> = [] }

pub fn Person.has_parent(self, kind: Kind) -> Bool { @parents.any(link => link.kind == kind) }

// Parents come before their children in `people`.
pub type Register {
  pub readonly groups: Groups,
  pub readonly person_of: List<Size>,  // for each entry
  pub readonly people: List<Person>,
}

pub fn Register.of(take groups: Groups) -> Register {
  (person_of, count) = number_parents_first(groups)
  var people = List.filled(count, Person {})
  for at, entry in groups.entries {
    child = person_of[at]
    people[child].entries.push(at)
    for link in entry.parents {
      parent = person_of[link.parent]
      if parent >= child { panic("a parent is numbered before their child") }

      people[child].parents.push_unique(Link { kind: link.kind, parent })
    }
  }

  Register { groups, person_of, people }
}

// Returns each entry's person, and how many people there are.
fn number_parents_first(groups: Groups) -> (List<Size>, Size) {
  var numbers = Map<Size, Size>()
  for entry in parents_first(groups) {
    leader = groups.leaders[entry]
    if not numbers.has(leader) { numbers[leader] = numbers.size }
  }

  (groups.leaders.map(leader => numbers[leader]), numbers.size)
}

fn parents_first(groups: Groups) -> List<Size> {
  parents = graph.Graph.of(groups.members, (edges, members) => {
    for member in members {
      for link in groups.entries[member].parents { edges.add(groups.leaders[link.parent]) }
    }
  })

  order = parents.reverse_toposort() catch _ {
    panic("neither a submission nor a merge has a loop")
  }

  order.map(node => Size(node)).filter(entry => groups.leaders[entry] == entry)
}

pub fn Register.entries(self) -> [Entry] { @groups.entries }

// Whether any of the person's branches says that their generation is counted along this line.
pub fn Register.declares(self, person: Person, line: Kind) -> Bool {
  person.entries.any(at => @entries()[at].declared_line == line)
}
