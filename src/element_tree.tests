fn root_text(document: [u8]) -> Text { ElementTree.parse(document)[0].text }

test "elements come in document order, with their own text" {
  name = Attribute { name: "name", value: "\"永\" & 영" }
  expect ElementTree.parse(`<a name='"永" &amp; 영'>x<b><c>y</c></b>z<!-- no --><d/></a>`) == [
    Element { depth: 0, tag: "a", attributes: [name], text: "xz" },
    Element { depth: 1, tag: "b", attributes: [], text: "" },
    Element { depth: 2, tag: "c", attributes: [], text: "y" },
    Element { depth: 1, tag: "d", attributes: [], text: "" },
  ]
}

test "the older Korean encodings are read" {
  encoding = each("EUC-KR", "cp949", "ks_c_5601-1987")
  start = "<?xml version='1.0' encoding='{encoding}'?><a>"

  // The last syllable is only in CP949.
  expect root_text(concat([start, [0xc7, 0xd1, 0xf9, 0xdb, 0x8c, 0x63], "</a>"])) == "한韓똠"
  expect root_text(concat([start, [0xff], "</a>"])) fails BadXml { .. }
}

test "a byte-order mark and UTF-16 are read" {
  expect root_text("\u{feff}<a>한</a>") == "한"
  expect root_text(concat([[0xff, 0xfe], "<\0a\0>\0", [0x5c, 0xd5], "<\0/\0a\0>\0"])) == "한"
}

test "bad XML is refused with its place" {
  expect ElementTree.parse("<a>\n<b></a>") fails BadXml {
    reason: "mismatched tag: line 2, column 5",
  }

  expect ElementTree.parse("") fails BadXml { .. }
  expect ElementTree.parse(
    "<?xml version='1.0' encoding='{each("none", "big5", "hex")}'?><a/>"
  ) fails BadXml { .. }
}

test "a DOCTYPE is refused" {
  expect ElementTree.parse(`<!DOCTYPE a [<!ENTITY e "x">]><a>&e;</a>`) fails BadXml {
    reason: "a DOCTYPE isn't allowed",
  }
}

test "deep nesting doesn't overflow a stack" {
  expect ElementTree.parse("<a>".repeat(20_000) + "</a>".repeat(20_000)).size == 20_000
}

test "a syllable that EUC-KR spells out letter by letter is read as that syllable" {
  letters: List<u8> = [0xa4, 0xd4, 0xa4, 0xa8, 0xa4, 0xc7, 0xa4, 0xb1]
  expect root_text(concat(["<?xml version='1.0' encoding='EUC-KR'?><a>", letters, "</a>"])) == "똠"
}

test "UTF-8 is read if it's declared without its hyphen" {
  expect root_text("<?xml version='1.0' encoding='utf8'?><a>한</a>") == "한"
}
