// Reads a branch's submission. README.md describes the format.
import ./element_tree { Element }
import ./elements { Invalid, attribute, converted, date_in, generation_in, invalid, sex_in }
import ./entries { Entry, Kind, Link, Submission }

const person_attributes: List<Str> = [
  "id", "hangul", "hanja", "sex", "born", "died", "generation", "line", "birth-parent",
  "adoptive-parent",
]

pub fn read(document: [u8]) -> Submission {
  all = elements.parse(document, "submission")
  elements.allow_only(all[0], ["branch", "editor"])
  branch = branch_name(all[0])
  positions = positions_by_id(all)
  var people = List<Entry>()
  for element in all[1..] {
    match (element.depth, element.tag[..]) {
      (1, "person") => people.push(read_person(element, branch, positions))
      (2, "note") if element.attributes.is_empty() =>
        people[people.size - 1].notes.push(element.text)
      else => fail elements.unexpected(element)
    }
  }

  Submission.new(branch, attribute(all[0], "editor"), people) catch found {
    ids = found.describe(entry => entry.id)
    fail Invalid { reason: "someone would be their own ancestor: {ids}" }
  }
}

// A file's name may have 255 bytes, and a letter's ends in .txt.
const max_branch_bytes = 251

// A branch's name is also the name of its letter's file.
fn branch_name(root: Element) -> Str {
  branch = elements.required(root, "branch")
  if branch.char_list()
      .any(character => character is '/' | '\\' or character.is_unsafe_to_print()) {
    fail invalid(root, "a branch's name can't have a slash or a control character")
  }

  if branch.size > max_branch_bytes {
    fail invalid(root, "a branch's name can't be longer than {max_branch_bytes} bytes")
  }

  branch
}

// A parent may be listed after the child, so the ids are collected first.
fn positions_by_id(all: [Element]) -> Map<Text, Size> {
  var positions = Map<Text, Size>()
  for element in all {
    if element.depth != 1 or element.tag != "person" { continue }

    id = elements.required(element, "id")
    if positions.has(id) { fail invalid(element, "another person has this id") }
    positions[id] = positions.size
  }

  positions
}

fn read_person(element: Element, branch: Str, positions: Map<Text, Size>) -> Entry {
  elements.allow_only(element, person_attributes)
  var parents = List<Link>()
  for kind in Kind.all {
    id = attribute(element, "{kind.name}-parent") else continue
    parent = positions.get(id)
      else fail invalid(element, "{kind.name}-parent=\"{id}\" isn't an id in this file")
    parents.push(Link { kind, parent })
  }

  Entry {
    branch,
    id: elements.required(element, "id"),
    name: elements.name_in(element),
    sex: sex_in(element),
    born: date_in(element, "born"),
    died: date_in(element, "died"),
    stated_generation: generation_in(element, "generation"),
    declared_line: converted(element, "line", "birth or adoptive", text => Kind.from_name(text)),
    parents,
  }
}
