import ./association { Association, TableFor }
import ./element_tree { ElementTree }
import ./elements
import ./entries { Submission }
import ./families
import ./queries
import ./submissions

fn register_of(branches: [Submission]) -> Text { write(Edition.of(families.lineage(), branches)) }

test "the register has each person's facts, links, entries and evidence" {
  branches = families.branches([
    "e 만석; a 재문 generation=1; b 종수 birth-parent=a; c 민수 born=1850 died=1910 birth-parent=b",
    "c 민수/敏洙 sex=male born=1850-03 died=1910 adoptive-parent=d line=adoptive; d 영수 birth-parent=b; "
      + "b 종수 birth-parent=a; a /在文 generation=1",
  ])

  expect register_of(branches.reversed()) == register_of(branches)
  expect register_of(branches) == """
    <?xml version="1.0" encoding="UTF-8"?>
    <register lineage="해솔 한씨">
      <person id="association/founder" hangul="재문" hanja="在文" generation="1">
        <entry branch="association" id="founder" hangul="재문" hanja="在文" generation="1"/>
        <entry branch="A" id="a" hangul="재문" generation="1"/>
        <entry branch="B" id="a" hanja="在文" generation="1"/>
        <match entry="association/founder" with="A/a" evidence="founder"/>
        <match entry="association/founder" with="B/a" evidence="founder"/>
      </person>
      <person id="A/b" hangul="종수" generation="2" table="follows">
        <parent kind="birth" ref="association/founder"/>
        <entry branch="A" id="b" hangul="종수" birth-parent="a"/>
        <entry branch="B" id="b" hangul="종수" birth-parent="a"/>
        <match entry="A/b" with="B/b" evidence="parent"/>
      </person>
      <person id="B/d" hangul="영수" generation="3" table="follows">
        <parent kind="birth" ref="A/b"/>
        <entry branch="B" id="d" hangul="영수" birth-parent="b"/>
      </person>
      <person id="A/c" hangul="민수" hanja="敏洙" sex="male" born="1850-03" died="1910" generation="4" line="adoptive" table="departs">
        <parent kind="birth" ref="A/b"/>
        <parent kind="adoptive" ref="B/d"/>
        <entry branch="A" id="c" hangul="민수" born="1850" died="1910" birth-parent="b"/>
        <entry branch="B" id="c" hangul="민수" hanja="敏洙" sex="male" born="1850-03" died="1910" line="adoptive" adoptive-parent="d"/>
        <match entry="A/c" with="B/c" evidence="years of birth and death"/>
      </person>
      <person id="A/e" hangul="만석">
        <entry branch="A" id="e" hangul="만석"/>
      </person>
    </register>

    """
}

test "a person departs from the table if any of their entries does" {
  branches = families.branches([
    "a 재문 generation=1; b 종수 birth-parent=a",
    "a 재문 generation=1; b 종수/宗洙 birth-parent=a",
  ])

  expect register_of(branches)
    .contains(`<person id="A/b" hangul="종수" hanja="宗洙" generation="2" table="departs">`)
}

test "all of an entry's notes are printed, in order" {
  submission = submissions.read(
    `<submission branch="A"><person id="a" hangul="가"><note>배</note><note>묘</note></person></submission>`
  )

  notes = ElementTree.parse(register_of([submission])).filter(element => element.tag == "note")
  expect notes.map(note => note.text) == ["배", "묘"]
}

// Characters that XML or Unicode normalization might change.
table Awkward         | text: Str {
  markup              | "<&>]]>"
  quotes              | "\"'"
  tab                 | "\t"
  line_feed           | "\n"
  carriage_return     | "\r"
  space               | " "
  loose_letters       | "\u{1112}\u{1161}\u{11ab}"
  compatibility_hanja | "\u{f9c4}"
  rare_hanja          | "\u{20000}\u{e0100}"
}

test "names and notes read back exactly as they were submitted" (
  before: [Awkward; 3],
  after: [Awkward; 3],
) {
  written =
    before.map(piece => piece.text).join("") + "가" + after.map(piece => piece.text).join("")
  encoded = written.char_list().map(character => "&#{Int(character)};").join("")
  submission = submissions.read("""
    <submission branch="A"><person id="a" hangul="{encoded}" hanja="{encoded}"><note>{encoded}</note></person></submission>
    """)

  [.., person, entry, note] =
    ElementTree.parse(register_of([submission])) else panic("it has a person")
  for element in [person, entry] {
    expect elements.attribute(element, "hangul") == written
      and elements.attribute(element, "hanja") == written
  }

  expect note.text == written
}

test "a table that's for sons leaves out anyone whom an entry gives as female" {
  table_for = each(TableFor.all)
  (name, verdict) = each(("순이", "departs"), ("종희", "follows"))
  (sex, shown) = each(("sex=female", ` sex="female"`), ("sex=male", ` sex="male"`), ("", ""))
  child = "a 재문 generation=1; b {name} birth-parent=a"
  edition = Edition.of(Association { ..families.lineage(), table_for }, families.branches([
    child,
    "{child} {sex}",
  ]))

  is_compared = table_for == :everyone or sex != "sex=female"
  mark = if is_compared { " table=\"{verdict}\"" } else { "" }
  expect write(edition)
    .contains("<person id=\"A/b\" hangul=\"{name}\"{shown} generation=\"2\"{mark}>")
  expect queries.find(edition).size == if is_compared and verdict == "departs" { 2 } else { 0 }
}

test "an answer is repeated inside its entry's person, and a confirmed name still departs" {
  child = "b 민수 birth-parent=f"
  expect write(families.answered([child, child], "confirm B/b about=name")).contains("""
      <person id="A/b" hangul="민수" generation="2" table="departs">
        <parent kind="birth" ref="association/founder"/>
        <entry branch="A" id="b" hangul="민수" birth-parent="f"/>
        <entry branch="B" id="b" hangul="민수" birth-parent="f"/>
        <match entry="A/b" with="B/b" evidence="parent"/>
        <confirm entry="B/b" about="name" by="한미경"/>
      </person>
    """)
}

test "a person shows the chosen line, and their entry the one that it declared" {
  xml = write(families.answered(["b 종수 birth-parent=f line=adoptive"], "line A/b along=birth"))
  expect xml.contains("""
      <person id="A/b" hangul="종수" generation="2" line="birth" table="follows">
        <parent kind="birth" ref="association/founder"/>
        <entry branch="A" id="b" hangul="종수" line="adoptive" birth-parent="f"/>
        <line entry="A/b" along="birth" by="한미경"/>
      </person>
    """)
}

test "an answer is printed as a match's evidence, and so is the answer itself" {
  edition =
    families.answered(["a 종수; b 종수", "a /鍾洙"], "same B/a with=A/a; different A/a with=A/b")
  expect write(edition).contains("""
        <match entry="A/a" with="B/a" evidence="answer"/>
        <different entry="A/a" with="A/b" by="한미경"/>
        <same entry="B/a" with="A/a" by="한미경"/>
      </person>
    """)
}

test "what's set aside stays in the entry, and is left out of the person" {
  facts = `hanja="宗洙" sex="male" born="1820" died="1880"`
  written = "sex=male born=1820 died=1880"
  edition = families.answered(
    ["a 종수/宗洙 {written} birth-parent=f"],
    "set-aside A/a hanja=宗洙 {written}",
  )

  expect write(edition).contains("""
      <person id="A/a" hangul="종수" generation="2" table="follows">
        <parent kind="birth" ref="association/founder"/>
        <entry branch="A" id="a" hangul="종수" {facts} birth-parent="f"/>
        <set-aside entry="A/a" {facts} by="한미경"/>
      </person>
    """)
}

test "someone whose sex is set aside is compared with a table that's for sons" {
  edition = Edition.of(
    Association { ..families.lineage(), table_for: :sons },
    families.branches(["a 재문 generation=1; b 종수 sex=female birth-parent=a"]),
    answers.read(families.answers_xml("set-aside A/b sex=female")),
  )

  expect edition.table_verdict(2) == :follows
}
