// Reads register.xml back, and compares it with the XML of random conflicting submissions and
// answers. The checks see only those files' attributes, so they share nothing with the program but
// the parser.
import random
import ./element_tree { Element, ElementTree }
import ./families
import ./random_answers
import ./random_families
import ./register_xml

// An element's attributes, without the empty ones.
type Facts = Map<Text, Text>

data Printed {
  facts: Facts,
  parents: List<Facts> = [],
  entries: List<Facts> = [],
  matches: List<Facts> = [],
  answers: List<Facts> = [],
}

// `submitted` has the founder and then each branch's people, by ids such as A/p1.
data Files { submitted: Map<Text, Facts>, answers: List<Facts>, people: List<Printed> }

const founder = "association/founder"
const kinds: List<Str> = ["birth", "adoptive"]

fn facts_of(element: Element) -> Facts {
  Map.of(element.attributes.filter(each => each.value != ""), each => (each.name, each.value))
}

fn answer_in(element: Element) -> Facts {
  var answer = facts_of(element)
  answer["tag"] = element.tag
  answer
}

fn id_of(entry: Facts) -> Text { "{entry["branch"]}/{entry["id"]}" }

fn read_submitted(branches: [Str]) -> Map<Text, Facts> {
  var all: List<Facts> = [facts_of(ElementTree.parse(families.lineage_xml)[1])]
  for (name, value) in [("branch", "association"), ("id", "founder"), ("generation", "1")] {
    all[0][name] = value
  }

  for at, people in branches {
    branch = families.branch_name(at)
    for element in ElementTree.parse(families.submission_xml(branch, people))[1..] {
      var entry = facts_of(element)
      entry["branch"] = branch
      all.push(entry)
    }
  }

  Map.of(all, entry => (id_of(entry), entry))
}

fn read_register(xml: Str) -> List<Printed> {
  var people = List<Printed>()
  for element in ElementTree.parse(xml)[1..] {
    facts = facts_of(element)
    match (element.depth, element.tag[..]) {
      (1, "person") => people.push(Printed { facts })
      (2, "parent") => people[people.size - 1].parents.push(facts)
      (2, "entry") => people[people.size - 1].entries.push(facts)
      (2, "match") => people[people.size - 1].matches.push(facts)
      (2, "set-aside" | "same" | "different" | "link" | "line" | "confirm") =>
        people[people.size - 1].answers.push(answer_in(element))
      else => panic("the register has an unknown element")
    }
  }

  people
}

fn with_random_files(seed: u32, check: fn(Files)) {
  var rng = random.new(seed)
  for _ in 0..5 {
    drawn = random_families.draw(edit rng)
    branches = drawn.map(people => people[..])
    read = families.branches(branches)
    for given in [List<Text>(), random_answers.draw_accepted(edit rng, read)] {
      edition = random_answers.edition_with(read, given)
      check(Files {
        submitted: read_submitted(branches),
        answers: ElementTree.parse(families.answers_xml(given.join(";")))[1..].map(answer_in),
        people: read_register(register_xml.write(edition)),
      })
    }
  }
}

// The person whom this entry is printed under.
fn Files.holder(self, entry: Str) -> read Printed {
  @people.first_where(person => person.entries.any(each => id_of(each) == entry))
    else panic("an entry is missing")
}

// The entry that this one's submission, or else an answer, gives as this kind of parent.
fn Files.parent_entry(self, entry: Facts, kind: Str) -> Text? {
  if entry.get("{kind}-parent") is some(id) { return "{entry["branch"]}/{id}" }

  (try @answers_about(id_of(entry), "link").first_where(answer => answer["kind"] == kind))["parent"]
}

// The id of that entry's person.
fn Files.parent(self, entry: Facts, kind: Str) -> Text? {
  @holder(try @parent_entry(entry, kind)).facts["id"]
}

// The answers of one kind that are about this entry.
fn Files.answers_about(self, entry: Str, tag: Str) -> List<Facts> {
  @answers.filter(answer => answer["tag"] == tag and answer["entry"] == entry)
}

// The entry without what's been set aside.
fn Files.remaining(self, id: Str) -> Facts {
  var entry = copy @submitted[id]
  entry.retain((name, _) => not @answers_about(id, "set-aside").any(answer => answer.has(name)))
  entry
}

// The values that the person's entries give for an attribute, and that weren't set aside.
fn Files.given(self, person: Printed, name: Str) -> List<Text> {
  person.entries.filter_map(entry => copy @remaining(id_of(entry)).get(name))
}

// The lines that answers choose for the person, or else those that their entries declare.
fn Files.lines(self, person: Printed) -> List<Text> {
  chosen = person.entries.flat_map(entry => @answers_about(id_of(entry), "line"))
  if chosen.is_empty() { @given(person, "line") } else { chosen.map(answer => answer["along"]) }
}

test "every entry is printed once, as it was submitted" (seed: u32) {
  with_random_files(seed, files => {
    printed = files.people.flat_map(person => person.entries)
    expect printed.size == files.submitted.size
    expect Map.of(printed, entry => (id_of(entry), entry)) == files.submitted
  })
}

test "each person has the first spelling and the fullest date that remains" (seed: u32) {
  with_random_files(seed, files => {
    order = files.submitted.keys()
    for person in files.people {
      ids = person.entries.map(id_of)
      expect ids == order.filter(id => ids.has(id)) and person.facts["id"] == ids[0]
      for name in ["hangul", "hanja", "sex"] {
        expect person.facts.get(name) == files.given(person, name).first()
      }

      for name in ["born", "died"] {
        expect person.facts.get(name)
          == files.given(person, name).sorted_by(date => -date.count("-")).first()
      }
    }
  })
}

test "every link is printed once with its kind, and there are no others" (seed: u32) {
  with_random_files(seed, files => {
    var expected = Set<Text>()
    for id, entry in files.submitted {
      for kind in kinds {
        if files.parent(entry, kind) is some(parent) {
          expected.add("{files.holder(id).facts["id"]} {kind} {parent}")
        }
      }
    }

    printed = files.people.flat_map(
      person => person.parents.map(link => "{person.facts["id"]} {link["kind"]} {link["ref"]}")
    )
    expect printed.sorted() == expected.keys().sorted()
  })
}

// Counts upward to the founder, and fails if the links lead back to someone who's `below`.
fn Files.generation(self, id: Str, below: [Text]) -> Int? {
  expect not below.has(id)
  person = @holder(id)
  lines = @lines(person)
  var counted = List<Int?>()
  for link in person.parents {
    above = @generation(link["ref"], below + ["{id}"])
    if lines.is_empty() or lines.has(link["kind"]) { counted.push_unique(above) }
  }

  if id == founder { return 1 }
  if lines.any(line => person.parents.all(link => link["kind"] != line)) { return none }
  if counted is [some(number)] { number + 1 } else { none }
}

test "generations are printed in order, as counted along the printed lines" (seed: u32) {
  with_random_files(seed, files => {
    counted = files.people.map(person => files.generation(person.facts["id"], []))
    expect counted.map(generation => generation else Int.max_value()).is_sorted()
    for at, person in files.people {
      expect person.facts.get("generation") == counted[at].map(number => "{number}")

      lines = Set.of(files.lines(person)).keys()
      expect person.facts.get("line") == if lines.size == 2 { "disputed" } else { lines.first() }
    }
  })
}

fn Files.have_in_common(self, first: Facts, second: Facts, evidence: Str) -> Bool {
  match evidence {
    "answer" => [(first, second), (second, first)].any(
      ((ours, theirs)) => @answers_about(id_of(ours), "same")
        .any(answer => answer["with"] == id_of(theirs))
    )
    "founder" => first["generation"] == "1"
      and second["generation"] == "1"
      and @holder(id_of(first)).facts["id"] == founder
    "birth date" => first["born"] == second["born"] and first["born"].count("-") == 2
    "death date" => first["died"] == second["died"] and first["died"].count("-") == 2
    "years of birth and death" =>
      ["born", "died"].all(name => year_in(first[name]) == year_in(second[name]))
    "parent" =>
      kinds.any(kind => @parent(first, kind) is some(parent) and @parent(second, kind) == parent)
    "child" => @people.any(
      child => kinds.any(kind => @has_link(child, kind, first) and @has_link(child, kind, second))
    )
    else => false
  }
}

fn year_in(date: Str) -> Str { date.trim_prefix("lunar ").cut('-').0 }

fn Files.has_link(self, child: Printed, kind: Str, parent: Facts) -> Bool {
  child.entries.any(entry => @parent_entry(entry, kind) == id_of(parent))
}

test "the printed matches join all of a person's entries, each with evidence that's true" (
  seed: u32,
) {
  with_random_files(seed, files => {
    for person in files.people {
      expect person.matches.size == person.entries.size - 1
      for merge in person.matches {
        expect files.have_in_common(
          files.remaining(merge["entry"]),
          files.remaining(merge["with"]),
          merge["evidence"],
        )
      }

      var joined = Set.of([person.facts["id"]])
      for _ in person.matches {
        for merge in person.matches {
          pair = Set.of([merge["entry"], merge["with"]])
          if joined.has_any(pair) { joined.add_all(pair) }
        }
      }

      expect joined == Set.of(person.entries.map(id_of))
    }
  })
}

test "every answer is printed once, inside its entry's person, and is followed" (seed: u32) {
  with_random_files(seed, files => {
    for answer in files.answers {
      person = files.holder(answer["entry"])
      expect person.answers.count(printed => printed == answer) == 1
      match answer["tag"][..] {
        "same" => expect files.holder(answer["with"]).facts["id"] == person.facts["id"]
        "different" => expect files.holder(answer["with"]).facts["id"] != person.facts["id"]
        "link" => expect person.parents.any(
          link => link["kind"] == answer["kind"]
            and link["ref"] == files.holder(answer["parent"]).facts["id"]
        )
        "line" => expect person.facts["line"] == answer["along"]
          and person.parents.any(link => link["kind"] == answer["along"])
        else => {}
      }
    }

    for person in files.people {
      expect person.answers.all(
        answer => files.answers.has(answer) and person.entries.map(id_of).has(answer["entry"])
      )
    }
  })
}
