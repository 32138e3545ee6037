import ./families { answered, near_misses, refusal }
import ./register_xml

const uncles = "a 종수 birth-parent=f; b 종태 birth-parent=f"

test "a link gives a generation to an entry and its descendants" {
  kind = each("birth", "adoptive")
  (parent, generation) = each(("association/founder", 2), ("B/f", 2), ("A/a", 3))
  edition =
    answered([uncles, "x 영호; y 상민 birth-parent=x"], "link B/x kind={kind} parent={parent}")
  expect edition.generation_of(5) == generation and edition.generation_of(6) == generation + 1
}

test "the person has the link and the answer, and the entry stays as it was submitted" {
  edition = answered(
    [uncles, "x 영호 born=1850 adoptive-parent=f"],
    "link B/x kind=birth parent=A/b; set-aside B/x born=1850; line B/x along=birth",
  )

  expect register_xml.write(edition).contains("""
      <person id="B/x" hangul="영호" generation="3" line="birth" table="follows">
        <parent kind="birth" ref="A/b"/>
        <parent kind="adoptive" ref="association/founder"/>
        <entry branch="B" id="x" hangul="영호" born="1850" adoptive-parent="f"/>
        <line entry="B/x" along="birth" by="한미경"/>
        <link entry="B/x" kind="birth" parent="A/b" by="한미경"/>
        <set-aside entry="B/x" born="1850" by="한미경"/>
      </person>
    """)
}

test "a link that's repeated, or that the entry already gives, adds nothing" {
  link = "link A/x kind=birth parent=A/a"
  edition = answered(["{uncles}; x 영호 {each("", "birth-parent=a")}"], "{link}; {link} by=한동석")
  expect edition.register.entries()[4].parents == [Link { kind: :birth, parent: 2 }]
}

test "an entry can't be given a second parent of one kind, even another entry of the same person" {
  kind = each("birth", "adoptive")
  other = each("A/b", "B/a")
  (submitted, earlier) = each(("{kind}-parent=a", ""), ("", "link A/x kind={kind} parent=A/a"))
  expect refusal(
    ["{uncles}; x 영호 {submitted}", uncles],
    "link A/x kind={kind} parent={other}; {earlier}",
  ) == "an answer gives A/x the {kind} parent {other}, but that entry already has A/a"
}

test "links can't make someone their own ancestor" {
  kind = each("birth", "adoptive")
  family = "a 종수; b 영호 birth-parent=a"
  (given, line) = each(
    ("link A/a kind={kind} parent=A/b", "A/a, child of A/b, child of A/a"),
    (
      "link A/a kind={kind} parent=B/b; link B/a kind=birth parent=A/b",
      "A/a, child of B/b, child of B/a, child of A/b, child of A/a",
    ),
  )

  expect refusal([family, family], given)
    == "the answers would make someone their own ancestor: {line}"
}

fn merged_besides_founder(branches: [Str], given: Str) -> Text {
  groups = answered(branches, given).register.groups
  families.describe_merged(groups.entries, groups.members[1..])
}

test "a linked entry merges with a namesake under that parent, and so do their children" {
  kind = each("birth", "adoptive")
  below = "y 상민 birth-parent=x"
  listed = "a 종수; x 영호 {kind}-parent=a; {below}"
  link = "link B/x kind={kind} parent=A/a"
  expect merged_besides_founder([listed, "x 영호; {below}"], "") == ""
  expect merged_besides_founder([listed, "x 영호; {below}"], link) == "Ax=Bx Ay=By"
  expect merged_besides_founder(
    ["a 종수", "x 영호", "x 영호"],
    "{link}; link C/x kind={kind} parent=A/a",
  ) == "Bx=Cx"
}

test "a linked parent merges with a namesake whom another branch gives to the same child" {
  son = "x 영호 born=1850-03-02"
  expect merged_besides_founder(
    ["a 종수", son, "a 종수; {son} birth-parent=a"],
    "link B/x kind=birth parent=A/a",
  ) == "Aa=Ca Bx=Cx"
}

test "a linked entry is kept apart and asked about on the usual terms" {
  (listed, linked, reason) = each(
    ("x 영호 born=1850 birth-parent=a", "x 영호 born=1851", "conflict(birth_dates)"),
    ("x 영호 adoptive-parent=a", "x 영호", "kind_of_link"),
    ("x /女 birth-parent=a", "x /女", "unnamed"),
    ("x 영호 born=1850 birth-parent=a; y 영호 born=1852 birth-parent=a", "x 영호", "rival"),
    ("x 영호 born=1850-03-02 birth-parent=f", "x 영호 born=1850-03-02", "conflict(parents(birth))"),
  )

  edition = answered(["a 종수; {listed}", linked], "link B/x kind=birth parent=A/a")
  expect edition.register.groups.merges.all(merge => merge.evidence == :founder)
  expect Set.of(near_misses(edition).map(doubt => "{doubt.reason}")).keys() == [reason]
}

test "a link doesn't join one branch's entries" {
  edition = answered(["a 종수; x 영호 birth-parent=a; y 영호"], "link A/y kind=birth parent=A/a")
  expect near_misses(edition).map(doubt => doubt.reason) == [:listed_twice]
}

test "a link stands, and a match gives way, if the two would make a loop" {
  top = "a 종수 born=1820-01-02"
  edition = answered([top, "{top}; b 영호 birth-parent=a"], "link A/a kind=birth parent=B/b")
  expect near_misses(edition).map(doubt => doubt.reason) == [:own_ancestor]
}

test "a linked entry that its branch numbers 1 waits for the rivals under its parent" {
  listed = "a 종수 birth-parent=f; x 영호 birth-parent=a"
  expect merged_besides_founder(
    ["{listed} born=1850", "{listed} born=1852", "x 영호 {each("", "generation=1")}"],
    "link C/x kind=birth parent=A/a",
  ) == "Aa=Ba"
}
