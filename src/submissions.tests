import ./dates { Date }
import ./names { Name }

// Why a submission with these contents is refused.
fn refusal(people: Str) -> Text {
  _ = read("<submission branch='동파'>{people}</submission>") catch e { return e.reason }
  "accepted"
}

test "every part of an entry is read" {
  submission = read("""
    <submission branch="동파" editor="한영수">
      <person id="c" hangul="영호" hanja="永浩" sex="male" born="lunar 1850-03-02" died="1910"
          generation="4" birth-parent="a" adoptive-parent="b" line="adoptive">
        <note>배 김씨</note><note>묘 &amp; 비</note>
      </person>
      <person id="a" hangul="종수" hanja="" born=""/>
      <person id="b" hanja="鍾泰"/>
    </submission>
    """)

  expect submission.branch == "동파" and submission.editor == "한영수"
  expect submission.entries.map(entry => entry.name.label()) == ["영호(永浩)", "종수", "鍾泰"]
  expect submission.entries[0] == Entry {
    branch: "동파",
    id: "c",
    name: Name.of("영호", "永浩") else panic("it isn't blank"),
    sex: :male,
    born: Date.parse("lunar 1850-03-02"),
    died: Date.parse("1910"),
    stated_generation: 4,
    declared_line: :adoptive,
    parents: [Link { kind: :birth, parent: 1 }, Link { kind: :adoptive, parent: 2 }],
    notes: ["배 김씨", "묘 & 비"],
  }

  expect entries.pool([submission, submission])[3].parents.map(link => link.parent) == [4, 5]
}

test refusal {
  ""                                       => "accepted"
  `<person hangul="가"/>`                  => `<person hangul="가">: id is missing`
  `<person id="a"/>`                       => `<person id="a">: hangul or hanja is needed`
  `<person id="a" hangul="가"/><person id="a"/>` => `<person id="a">: another person has this id`
  `<person id="a" birth_parent="b"/>`      => `<person id="a">: birth_parent isn't a known attribute`
  `<person id="a" birth-parent="b"/>`      => `<person id="a">: birth-parent="b" isn't an id in this file`
  `<person id="a" hangul="가" line="x"/>`  => `<person id="a">: line="x" should be birth or adoptive`
  `<person id="a" hangul="가" generation="0"/>` => `<person id="a">: generation="0" should be a number from 1 up`
  `<person id="a" hangul="가">배</person>` => `<person id="a">: the text "배" isn't expected here`
  `<person id="a" hangul="가"><person id="b"/></person>` => `<person id="b">: it isn't expected here`
  `<person id="a" hangul="가"><note by="b"/></person>` => `<note by="b">: it isn't expected here`
  `<link entry="A/a" kind="birth" parent="B/b"/>` => `<link entry="A/a" parent="B/b">: it isn't expected here`
  `<note/>`                                => `<note>: it isn't expected here`
}

test "a loop through either kind of link is refused" {
  expect refusal(`<person id="a" hangul="가" birth-parent="a"/>`)
    == "someone would be their own ancestor: a, child of a"

  expect refusal("""
    <person id="a" hangul="가" birth-parent="b"/>
    <person id="b" hangul="나" adoptive-parent="c"/>
    <person id="c" hangul="다" birth-parent="a"/>
    """)
    == "someone would be their own ancestor: a, child of b, child of c, child of a"
}

test "the root has to name a branch that can name a file" {
  expect read("<lineage/>") fails Invalid { reason: "expected <submission>, but found <lineage>" }
  expect read("<submission/>") fails Invalid { reason: "<submission>: branch is missing" }
  expect read("<submission branch='{each("../a", "a\\b", "a&#10;b")}'/>") fails Invalid { .. }
}

test "a branch's name can't be too long for a file" {
  expect read("<submission branch='{"파".repeat(90)}'/>") fails Invalid { .. }
}
