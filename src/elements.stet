// Strict reading of XML elements. Anything unknown is refused, since a misspelled attribute would
// otherwise drop a link without a word.
import ./dates { Date }
import ./element_tree { Attribute, Element, ElementTree }
import ./entries { Generation, Sex }
import ./names { Name }

pub data Invalid { reason: Text }

// The elements of a document whose root has this tag.
pub fn parse(document: [u8], root_tag: Str) -> List<Element> {
  elements = ElementTree.parse(document) catch e { fail Invalid { reason: e.reason } }
  if elements[0].tag != root_tag {
    fail Invalid { reason: "expected <{root_tag}>, but found <{elements[0].tag}>" }
  }

  elements
}

// A blank attribute counts as missing, as a spreadsheet's empty cell would.
pub fn attribute(element: Element, name: Str) -> Str? {
  found = try element.attributes.first_where(each => each.name == name)
  if found.value.is_blank() { none } else { found.value }
}

pub fn required(element: Element, name: Str) -> Str {
  attribute(element, name) else fail invalid(element, "{name} is missing")
}

// Reads an attribute with `convert`, which returns none if it isn't what's `expected`.
pub fn converted<T: Owned>(
  element: Element,
  name: Str,
  expected: Str,
  convert: fn(Str) -> T?,
) -> T? {
  text = try attribute(element, name)
  convert(text.trim()) else fail invalid(element, "{name}=\"{text}\" should be {expected}")
}

pub fn name_in(element: Element) -> Name {
  Name.of(attribute(element, "hangul") else "", attribute(element, "hanja") else "")
    else fail invalid(element, "hangul or hanja is needed")
}

pub fn sex_in(element: Element) -> Sex? {
  converted(element, "sex", "male or female", text => Sex.from_name(text))
}

pub fn date_in(element: Element, name: Str) -> Date? {
  converted(
    element,
    name,
    "a date such as 1850, 1850-03-02 or lunar 1850-03-02",
    text => Date.parse(text),
  )
}

pub fn generation_in(element: Element, name: Str) -> Generation? {
  converted(element, name, "a number from 1 up", text => Generation.of(try text.to_int()))
}

// Refuses any other attribute, and any text.
pub fn allow_only(element: Element, names: [Str]) {
  if element.attributes.first_where(each => not names.has(each.name)) is some(unknown) {
    fail invalid(element, "{unknown.name} isn't a known attribute")
  }

  if not element.text.is_blank() {
    fail invalid(element, "the text \"{element.text.trim().first_bytes(60)}\" isn't expected here")
  }
}

pub fn unexpected(element: Element) -> Invalid { invalid(element, "it isn't expected here") }

pub fn invalid(element: Element, problem: Str) -> Invalid {
  shown = known_by(element).map(each => " {each.name}=\"{each.value}\"").join("")
  Invalid { reason: "<{element.tag}{shown}>: {problem}" }
}

// ElementTree doesn't keep line numbers, so an element is shown by its id, or the entries that it
// names, or else its first attribute.
fn known_by(element: Element) -> List<Attribute> {
  ids = element.attributes.filter(each => role_of(element.tag, each.name) == :own_id)
  if not ids.is_empty() { return ids }

  named = element.attributes.filter(each => role_of(element.tag, each.name) == :names_an_entry)
  if named.is_empty() { copy element.attributes.first_items(1) } else { named }
}

type Role = own_id | names_an_entry | other

// This is the same for every kind of file, so that an element is easy to find in the wrong one too.
table role_of(tag: Str, name: Str) -> Role {
  _      | "id"              => :own_id
  _      | "entry" or "with" => :names_an_entry
  "link" | "parent"          => :names_an_entry
  _      | _                 => :other
}
