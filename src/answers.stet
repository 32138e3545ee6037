// Reads the editors' answers, and finds the entries that they name. README.md describes the format.
import ./element_tree { Element }
import ./elements { Invalid, attribute, converted, date_in, invalid, required, sex_in }
import ./entries { Entry, Kind, Link, Pair }
import ./names { Name, Spelling }
import ./set_aside { Facts, SetAside }

// The kinds of query that can be answered with "that's as we intended".
pub type Topic = name | dates | generation | ancestor

pub type Decision =
  | set_aside(Facts)
  | same(Text)
  | different(Text)
  | link(Kind, parent: Text)
  | line(Kind)
  | confirm(Topic)

// Here entries are named as branch/id.
pub data Answer { entry: Text, decision: Decision, by: Text }

// Returns each answer once, in an order that doesn't depend on the file's.
pub fn read(document: [u8]) -> List<Answer> {
  all = elements.parse(document, "answers")
  elements.allow_only(all[0], [])
  var found = all[1..].sorted_by(sort_key).map(read_answer)
  found.dedup()
  found
}

fn sort_key(element: Element) -> (Text, List<(Text, Text)>) {
  given = element.attributes.filter(each => not each.value.is_blank())
  (element.tag, given.map(each => (each.name, each.value)).sorted())
}

fn read_answer(element: Element) -> Answer {
  decision: Decision = match (element.depth, element.tag[..]) {
    (1, "set-aside") => :set_aside(read_facts(element))
    (1, "same") => :same(read_other(element))
    (1, "different") => :different(read_other(element))
    (1, "link") => read_link(element)
    (1, "line") => :line(read_line(element))
    (1, "confirm") => :confirm(read_topic(element))
    else => fail elements.unexpected(element)
  }

  Answer { entry: required(element, "entry"), decision, by: required(element, "by") }
}

fn read_facts(element: Element) -> Facts {
  elements.allow_only(element, ["entry", "hangul", "hanja", "sex", "born", "died", "by"])
  facts = Facts {
    name: Name {
      hangul: Spelling.of(attribute(element, "hangul") else ""),
      hanja: Spelling.of(attribute(element, "hanja") else ""),
    },
    sex: sex_in(element),
    born: date_in(element, "born"),
    died: date_in(element, "died"),
  }

  if facts.name.is_blank() and facts.sex is none and facts.born is none and facts.died is none {
    fail invalid(element, "hangul, hanja, sex, born or died is needed")
  }

  facts
}

fn read_other(element: Element) -> Text {
  elements.allow_only(element, ["entry", "with", "by"])
  other_entry(element, "with")
}

fn other_entry(element: Element, name: Str) -> Text {
  other = required(element, name)
  if other == required(element, "entry") {
    fail invalid(element, "an entry can't be paired with itself")
  }

  other
}

fn read_link(element: Element) -> Decision {
  elements.allow_only(element, ["entry", "kind", "parent", "by"])
  :link(required_kind(element, "kind"), other_entry(element, "parent"))
}

fn read_line(element: Element) -> Kind {
  elements.allow_only(element, ["entry", "along", "by"])
  required_kind(element, "along")
}

fn required_kind(element: Element, name: Str) -> Kind {
  converted(element, name, "birth or adoptive", text => Kind.from_name(text))
    else fail invalid(element, "{name} is missing")
}

fn read_topic(element: Element) -> Topic {
  elements.allow_only(element, ["entry", "about", "by"])
  converted(element, "about", "name, dates, generation or ancestor", text => Topic.from_name(text))
    else fail invalid(element, "about is missing")
}

// The answers by kind. Here an entry is a position among the pooled entries.
pub data Answers {
  by_entry: Map<Size, List<Answer>> = Map(),  // all of them, for the register to repeat
  set_aside: List<SetAside> = [],
  same: Set<Pair> = Set(),
  different: Set<Pair> = Set(),
  links: List<(Size, Link)> = [],
  lines: List<(Size, Kind)> = [],
  confirmed: List<(Size, Topic)> = [],
}

// Fails if an answer names an entry that nobody submitted.
pub fn Answers.of(all: [Entry], given: [Answer]) -> Answers {
  var answers = Answers {}
  if given.is_empty() { return answers }

  var positions = Map<Text, Size>()
  for at, entry in all { positions[entry.full_id()] = at }

  for answer in given {
    entry = position_of(positions, answer, answer.entry)
    answers.by_entry.get_or_insert(entry, []).push(answer)
    match answer.decision {
      :set_aside(facts) => answers.set_aside.push(SetAside { entry, facts })
      :same(other) => answers.same.add(in_order(entry, position_of(positions, answer, other)))
      :different(other) =>
        answers.different.add(in_order(entry, position_of(positions, answer, other)))
      :link(kind, parent) =>
        answers.links.push((entry, Link { kind, parent: position_of(positions, answer, parent) }))
      :line(kind) => answers.lines.push((entry, kind))
      :confirm(topic) => answers.confirmed.push((entry, topic))
    }
  }

  answers
}

// It doesn't matter which way round an answer names two entries.
fn in_order(first: Size, second: Size) -> Pair { (min(first, second), max(first, second)) }

fn position_of(positions: Map<Text, Size>, answer: Answer, id: Str) -> Size {
  if positions.get(id) is some(position) { return position }

  fail Invalid {
    reason: if answer.decision is :link(_, parent) {
      "an answer links {answer.entry} to {parent}, but there's no such entry as {id}"
    } else {
      "an answer names {id}, but there's no such entry"
    },
  }
}
