// Writes the merged register. README.md describes the format.
import codec
import ./answers { Answer }
import ./edition { Edition }
import ./entries { Entry, Kind }
import ./evidence { Match }
import ./register { Person, Register, shown_name }
import ./syllables { Verdict }

// An attribute with no value is left out.
type Attributes = List<(Text, Text?)>

pub fn write(edition: Edition) -> Text {
  lineage = edition.association.lineage
  register = edition.register
  merges = register.groups.merges.group_by(merge => register.person_of[merge.first])
  var xml =
    "<?xml version=\"1.0\" encoding=\"UTF-8\"?>\n<{tag("register", [("lineage", lineage)])}>\n"
  for at in printing_order(edition) {
    person = register.people[at]
    xml += "  <{tag("person", person_attributes(edition, at))}>\n"
    for link in person.parents {
      parent = person_id(register, register.people[link.parent])
      xml += "    <{tag("parent", [("kind", link.kind.name), ("ref", parent)])}/>\n"
    }

    for entry in person.entries {
      xml += entry_element(register.entries(), edition.submitted(entry))
    }

    for merge in merges.get(at) else [] { xml += match_element(register.entries(), merge) }
    for entry in person.entries {
      for answer in edition.answers.by_entry.get(entry) else [] { xml += answer_element(answer) }
    }

    xml += "  </person>\n"
  }

  xml + "</register>\n"
}

// By generation, and then the people who have none.
fn printing_order(edition: Edition) -> List<Int> {
  // Everyone is printed, and only once.
  claim is_permutation(result, range_list(0, edition.register.people.size))

  List.filled_by(edition.register.people.size, at => at).sorted_by(at => {
    (edition.generations[at] else Int.max_value(), edition.register.people[at].entries[0])
  })
}

fn person_id(register: Register, person: Person) -> Text {
  register.entries()[person.entries[0]].full_id()
}

// The entries don't contradict each other, so each fact can come from whichever gives it.
fn person_attributes(edition: Edition, at: Int) -> Attributes {
  register = edition.register
  person = register.people[at]
  own = person.entries.map(entry => register.entries()[entry])
  name = shown_name(own)
  lines = Kind.all.filter(line => register.declares(person, line))
  verdicts = person.entries.map(entry => edition.table_verdict(entry))
  [
    ("id", person_id(register, person)),
    ("hangul", name.hangul?.written),
    ("hanja", name.hanja?.written),
    ("sex", own.filter_map(entry => entry.sex).first()?.name),
    ("born", register.born(person)?.written),
    ("died", register.died(person)?.written),
    ("generation", edition.generations[at].map(number => "{number}")),
    ("line", if lines.size > 1 { "disputed" } else { lines.first()?.name }),
    ("table", [Verdict.departs, :follows].first_where(verdict => verdicts.has(verdict))?.name),
  ]
}

// The entry as its branch submitted it.
fn entry_element(all: [Entry], entry: Entry) -> Text {
  var attributes: Attributes = [
    ("branch", entry.branch),
    ("id", entry.id),
    ("hangul", entry.name.hangul?.written),
    ("hanja", entry.name.hanja?.written),
    ("sex", entry.sex?.name),
    ("born", entry.born?.written),
    ("died", entry.died?.written),
    ("generation", entry.stated_generation.map(number => "{number}")),
    ("line", entry.declared_line?.name),
  ]

  for link in entry.parents {
    attributes.push(("{link.kind.name}-parent", all[link.parent].id))
  }

  if entry.notes.is_empty() { return "    <{tag("entry", attributes)}/>\n" }

  notes = entry.notes.map(note => "      <note>{escaped(note)}</note>\n").join("")
  "    <{tag("entry", attributes)}>\n{notes}    </entry>\n"
}

fn match_element(all: [Entry], merge: Match) -> Text {
  evidence = match merge.evidence {
    :answer => "answer"
    :founder => "founder"
    :birth_date => "birth date"
    :death_date => "death date"
    :years => "years of birth and death"
    :parent => "parent"
    :child(_) => "child"
  }

  first = all[min(merge.first, merge.second)].full_id()
  second = all[max(merge.first, merge.second)].full_id()
  "    <{tag("match", [("entry", first), ("with", second), ("evidence", evidence)])}/>\n"
}

// The answer as it's written in the file of answers.
fn answer_element(answer: Answer) -> Text {
  (name, details): (Str, Attributes) = match answer.decision {
    :set_aside(facts) => (
      "set-aside",
      [
        ("hangul", facts.name.hangul?.written),
        ("hanja", facts.name.hanja?.written),
        ("sex", facts.sex?.name),
        ("born", facts.born?.written),
        ("died", facts.died?.written),
      ],
    )
    :same(other) => ("same", [("with", other)])
    :different(other) => ("different", [("with", other)])
    :link(kind, parent) => ("link", [("kind", kind.name), ("parent", parent)])
    :line(kind) => ("line", [("along", kind.name)])
    :confirm(topic) => ("confirm", [("about", topic.name)])
  }

  var attributes: Attributes = [("entry", answer.entry)]
  attributes.append(details)
  attributes.push(("by", answer.by))
  "    <{tag(name, attributes)}/>\n"
}

// What goes between a tag's angle brackets.
fn tag(name: Str, attributes: Attributes) -> Text {
  var text: Text = name
  for (attribute, value) in attributes {
    // A parser would read a plain tab or line break in an attribute as a space.
    if value is some(given) {
      text += " {attribute}=\"{escaped(given).replace("\t", "&#9;").replace("\n", "&#10;")}\""
    }
  }

  text
}

const special = ascii_set("&<>\"\r")

fn escaped(text: Str) -> Text { codec.escape_markup(text, special) }
