// Decides what to ask the editors. pair_queries.stet has the queries on whether two people are one.
import graph
import ./answers { Topic }
import ./edition { Edition }
import ./entries { Kind, Link, founder_entry }
import ./questions { Query, Question }
import ./register { Person, Register }

// Returns the queries in the order of their entries.
pub fn find(edition: Edition) -> List<Query> {
  all = edition.pair_queries
    + about_links(edition.register)
    + about_dates(edition.register)
    + about_unconnected(edition)
    + about_generations(edition)
    + about_names(edition)
  without_confirmed(edition, all).sorted_by(query => query.entry)
}

// An answer about one entry goes for all of that person's.
fn without_confirmed(edition: Edition, take queries: List<Query>) -> List<Query> {
  person_of = edition.register.person_of
  confirmed = Set.of(edition.answers.confirmed.map(((entry, topic)) => (person_of[entry], topic)))
  queries.retain(query => {
    topic = topic_of(query.question) else return true
    not confirmed.has((person_of[query.entry], topic))
  })

  queries
}

table topic_of(question: Question) -> Topic? {
  :departs_from_table(_)                       => :name
  :died_before_birth or :born_before_parent(_) => :dates
  :generation_differs(_, _)                    => :generation
  :above_founder                               => :ancestor
  else                                         => none
}

fn about_links(register: Register) -> List<Query> {
  var queries = List<Query>()
  for person in register.people {
    for entry in person.entries {
      questions =
        parent_questions(register, person, entry) + line_questions(register, person, entry)
      queries.extend(questions.map(question => Query { entry, question }))
    }
  }

  queries
}

fn parent_questions(register: Register, person: Person, entry: Size) -> List<Question> {
  var questions = List<Question>()
  for link in register.entries()[entry].parents {
    adoption = Link { kind: :adoptive, parent: register.person_of[link.parent] }
    if link.kind == :birth and person.parents.has(adoption) {
      questions.push(:birth_and_adoption(link.parent))
    }

    same_kind = person.parents.filter(other => other.kind == link.kind)
    if same_kind.size > 1 {
      parents = same_kind.map(other => register.people[other.parent].entries[0])
      questions.push(:several_parents(link.kind, parents))
    }
  }

  questions
}

fn line_questions(register: Register, person: Person, entry: Size) -> List<Question> {
  if person.chosen_line is not none { return [] }

  all = register.entries()
  if Kind.all.all(kind => person.has_parent(kind) and not register.declares(person, kind)) {
    return if all[entry].parents.is_empty() { [] } else { [:line_undeclared] }
  }

  line = all[entry].declared_line else return []
  var questions = List<Question>()
  if not person.has_parent(line) { questions.push(:parent_missing(line)) }

  opposed = person.entries.first_where(other => (all[other].declared_line else line) != line)
  if opposed is some(other) { questions.push(:line_disputed(other)) }

  questions
}

fn about_dates(register: Register) -> List<Query> {
  births = register.people.map(person => register.born(person))
  var queries = List<Query>()
  for at, entry in register.entries() {
    born = entry.born else continue
    if entry.died is some(died) and died.is_surely_before(born) {
      queries.push(Query { entry: at, question: :died_before_birth })
    }

    younger = birth_parents(register, at).first_where(
      parent => births[register.person_of[parent]] is some(theirs) and born.is_surely_before(theirs)
    )
    if younger is some(parent) {
      queries.push(Query { entry: at, question: :born_before_parent(parent) })
    }
  }

  queries
}

// The birth parent that an entry gives, or else those that the person's other entries give.
fn birth_parents(register: Register, entry: Size) -> List<Size> {
  all = register.entries()
  if all[entry].parent(:birth) is some(parent) { return [parent] }

  register.groups.with_entry(entry).filter_map(other => all[other].parent(:birth))
}

// Asks only about the top of a line that doesn't reach the founder, since one answer places
// everyone below. If the founder is among those, no answer would, so the question is another.
fn about_unconnected(edition: Edition) -> List<Query> {
  register = edition.register
  numbered = numbered_by_name(edition)
  founders_line = graph.reachable(
    [register.person_of[founder_entry]],
    at => register.people[at].parents.map(link => link.parent),
  )
  var queries = List<Query>()
  for at, person in register.people {
    if edition.generations[at] is not none or not person.parents.is_empty() { continue }

    if founders_line.has(at) {
      queries.extend(person.entries.map(entry => Query { entry, question: :above_founder }))
      continue
    }

    for entry in person.entries {
      var namesakes = List<Size>()
      for spelling in register.entries()[entry].name.spellings() {
        for other in numbered.get(spelling.key) else [] {
          if register.groups.could_merge(entry, other) {
            namesakes.push_unique(register.groups.leaders[other])
          }
        }
      }

      queries.push(Query { entry, question: :unconnected(namesakes) })
    }
  }

  queries
}

// The entries that have a generation, by each spelling of their real name.
fn numbered_by_name(edition: Edition) -> Map<Text, List<Size>> {
  var numbered = Map<Text, List<Size>>()
  for at, entry in edition.register.entries() {
    if edition.generation_of(at) is none { continue }

    for spelling in entry.name.real_spellings() {
      numbered.get_or_insert(spelling.key, []).push(at)
    }
  }

  numbered
}

// One slip shifts the numbers of all of a person's descendants, so those share that person's query.
fn about_generations(edition: Edition) -> List<Query> {
  all = edition.register.entries()
  var origins = Map<Size, Size>(), descendants = Map<Size, List<Size>>()
  for person in edition.register.people {
    for entry in person.entries {
      shift = generation_shift(edition, entry) else continue
      if shift == 0 { continue }

      if all[entry].parents.first_where(link => generation_shift(edition, link.parent) == shift)
          is some(link) {
        origins[entry] = origins[link.parent]
        descendants[origins[entry]].push(entry)
      } else {
        origins[entry] = entry
        descendants[entry] = []
      }
    }
  }

  descendants.map((entry, below) => {
    counted = edition.generation_of(entry) else panic("a shift comes from a counted generation")
    Query { entry, question: :generation_differs(counted, below) }
  })
}

// How far the generation that an entry states is from the one that was counted.
fn generation_shift(edition: Edition, entry: Size) -> Int? {
  (try edition.register.entries()[entry].stated_generation) - (try edition.generation_of(entry))
}

fn about_names(edition: Edition) -> List<Query> {
  var queries = List<Query>()
  for entry in 0..edition.register.entries().size {
    if edition.generation_of(entry) is some(generation)
        and edition.table_verdict(entry) == :departs {
      queries.push(Query { entry, question: :departs_from_table(generation) })
    }
  }

  queries
}
