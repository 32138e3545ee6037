// Parses XML with Python's xml.etree.ElementTree. element_tree.py answers the port, and knows
// nothing about lineages.

pub data Attribute { name: Text, value: Text }

// The root's depth is 0. `text` is all the text that's directly inside the element.
pub data Element { depth: Size, tag: Text, attributes: List<Attribute>, text: Text }

pub data BadXml { reason: Text }

pub port ElementTree {
  // Returns the elements in document order. The list is flat, so that deep nesting can't overflow
  // a stack in either language.
  parse(document: [u8]) readonly -> List<Element> fails BadXml
}
