// Reads the association's own file, which names the founder and has the table of syllables.
import ./element_tree { Element }
import ./elements { Invalid, date_in, generation_in, invalid }
import ./entries { Entry }
import ./syllables { Position, Syllable }

// The founder's entry is matched like any other, as if it came from a branch of this name.
pub const branch = "association"

// Whose names are compared with the table.
pub type TableFor = sons | everyone

pub data Association {
  lineage: Text,
  founder: Entry,
  syllables: List<Syllable>,
  table_for: TableFor,
}

pub fn read(document: [u8]) -> Association {
  all = elements.parse(document, "lineage")
  elements.allow_only(all[0], ["name", "table-for"])
  var founder: Entry? = none, table = List<Syllable>()
  for element in all[1..] {
    match (element.depth, element.tag[..]) {
      (1, "founder") if founder is none => founder = read_founder(element)
      (1, "syllable") => table.push(read_syllable(element))
      else => fail elements.unexpected(element)
    }
  }

  Association {
    lineage: elements.required(all[0], "name"),
    founder: founder else fail Invalid { reason: "<founder> is missing" },
    syllables: table,
    table_for: elements.converted(
      all[0],
      "table-for",
      "sons or everyone",
      text => TableFor.from_name(text),
    ) else :everyone,
  }
}

fn read_founder(element: Element) -> Entry {
  elements.allow_only(element, ["hangul", "hanja", "born", "died"])
  Entry {
    branch,
    id: "founder",
    name: elements.name_in(element),
    born: date_in(element, "born"),
    died: date_in(element, "died"),
    stated_generation: 1,
  }
}

fn read_syllable(element: Element) -> Syllable {
  elements.allow_only(element, ["generation", "position", "hangul", "hanja"])
  name = elements.name_in(element)
  if name.spellings().any(spelling => spelling.key.char_count() != 1) {
    fail invalid(element, "a syllable is one character in each script")
  }

  Syllable {
    generation: generation_in(element, "generation")
      else fail invalid(element, "generation is missing"),
    position: elements.converted(
      element,
      "position",
      "first or last",
      text => Position.from_name(text),
    ) else fail invalid(element, "position is missing"),
    name,
  }
}
