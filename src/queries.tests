import ./families

// The queries for branches that each begin with the founder, f. The association's own entry is 0.
fn asked(branches: [Str], answers: Str = "") -> List<Text> {
  edition = families.answered(branches, answers)
  all = edition.register.entries()
  find(edition).map(query => "{all[query.entry].branch}{all[query.entry].id} {query.question}")
}

const uncles = "a 종수 birth-parent=f; b 종태 birth-parent=f"
const son = "c 영호 born=1850-03-02"

test "submissions that agree raise no queries" {
  family = "{uncles}; {son} generation=3 birth-parent=a adoptive-parent=b line=adoptive"
  expect asked([family, family]) == []
}

test "a doubt goes to both branches, and once to a branch that has both entries" {
  expect asked(["a 종수 born=1820 birth-parent=f", "a 종수 born=1821 birth-parent=f"])
    == ["Aa same_person(4, conflict(birth_dates))", "Ba same_person(2, conflict(birth_dates))"]

  expect asked(["a 종수 birth-parent=f; b 종수 birth-parent=f"])
    == ["Aa same_person(3, listed_twice)"]
}

test "children whose names can't be compared are asked about, unless something tells them apart" {
  expect asked([
    "a 종수 born=1820 birth-parent=f",
    "a /鍾洙 birth-parent=f; b /鍾泰 born=1825 birth-parent=f",
  ]) == ["Aa other_script([4])", "Ba other_script([2])"]
}

test "however two branches write an unnamed child, a parent in common only raises a query" {
  (hanja, readings) = each(families.unnamed)
  ways = families.ways_to_write(hanja, readings)
  kind = each("birth", "adoptive")
  (link, answers) = each(("{kind}-parent=f", ""), ("", "link B/a kind={kind} parent=A/f"))
  edition = families.answered(["a {each(ways)} {kind}-parent=f", "a {each(ways)} {link}"], answers)
  expect edition.register.people.size == 3

  questions = find(edition).map(query => query.question)
  expect not questions.is_empty()
  expect questions.all(question => question is :same_person(_, :unnamed) | :other_script(_))
}

test "a line that's undeclared, disputed or missing is asked about" {
  expect asked(["{uncles}; {son} birth-parent=a", "{uncles}; {son} adoptive-parent=b", son])
    == ["Ac line_undeclared", "Bc line_undeclared"]

  expect asked([
    "{uncles}; {son} birth-parent=a line=birth",
    "{uncles}; {son} adoptive-parent=b line=adoptive",
  ]) == ["Ac line_disputed(8)", "Bc line_disputed(4)"]

  expect asked(["{uncles}; {son} birth-parent=a line=adoptive"]) == ["Ac parent_missing(adoptive)"]
}

test "a branch that lists an adopted son as a birth son is asked about it" {
  expect asked([
    "{uncles}; {son} birth-parent=a",
    "{uncles}; {son} adoptive-parent=a line=adoptive",
  ]) == ["Ac birth_and_adoption(2)"]
}

test "two birth parents who couldn't be merged are asked about" {
  expect asked([
    "a 종수 birth-parent=f; {son} birth-parent=a",
    "a /鍾洙 birth-parent=f; {son} birth-parent=a",
  ])
    == [
      "Aa other_script([5])",
      "Ac several_parents(birth, [2, 5])",
      "Ba other_script([2])",
      "Bc several_parents(birth, [2, 5])",
    ]
}

test "a merge stands, and is asked about, if a later one makes its lines diverge" {
  father = "p 영수 died=1900-01-02"
  child = "x 상민 born=1880-03-02 birth-parent=p"

  // Bp and Cp are merged only in the second case, where Ap isn't a rival.
  expect asked([
    "g 종수; p {each("영수", "/永洙")} birth-parent=g; {child}",
    "{father}; {child}",
    "g 종태; {father} birth-parent=g",
  ]).filter(query => query[1] == 'x')
    == ["Ax several_parents(birth, [3, 6])", "Bx several_parents(birth, [3, 6])"]
}

test "only the top of an unconnected line is asked about, with the namesakes who could fit" {
  expect asked([
    "a 종수 birth-parent=f; b 영호 born=1850 birth-parent=a; c 종태 birth-parent=f; d 영호 born=1851 birth-parent=c",
    "x 영호 born=1850; y 상민 birth-parent=x",
  ]) == ["Bx unconnected([3])"]
}

test "descendants who inherit a wrong generation share one query" {
  expect asked([
    "a 종수 generation=3 birth-parent=f; b 영호 generation=4 birth-parent=a; "
      + "c 상민 generation=5 birth-parent=b; d 상수 generation=6 birth-parent=b; e 상일 generation=4 birth-parent=b",
  ]) == ["Aa generation_differs(2, [3, 4])", "Ad generation_differs(4, [])"]
}

test "a name is compared with the generation that was counted, in the branch that spelled it" {
  expect asked(["a 영수 generation=3 birth-parent=f"])
    == ["Aa generation_differs(2, [])", "Aa departs_from_table(2)"]
  expect asked(["a 종수/宗洙 birth-parent=f", "a 종수 birth-parent=f"])
    == ["Aa departs_from_table(2)"]
}

test "a child who may be listed twice is asked about, however the names fail to meet" {
  expect asked(["a 종렬 born=1820-03-02 birth-parent=f", "a 종열 born=1820-03-02 birth-parent=f"])
    == ["Aa other_script([4])", "Ba other_script([2])"]

  expect asked(["a 종수 birth-parent=f", "a /鍾洙 adoptive-parent=f"])
    == ["Aa other_script([4])", "Ba other_script([2])"]

  // The entry that has both scripts isn't the one that has the adoptive father.
  expect asked([
    "{uncles}; c 영호/永浩 born=1850-03-02 birth-parent=a",
    "{uncles}; {son} adoptive-parent=b line=adoptive",
    "{uncles}; c /永浩 adoptive-parent=b",
  ]) == ["Bc other_script([12])", "Cc other_script([8])"]
}

test "each branch is asked once about two names for one birth, wherever its facts come from" {
  facts = "born=1815-03-02 birth-parent=f"
  expect asked(["a 종태 {facts}", "a 종대 {facts}", "a 종태 birth-parent=f"]) == [
    "Aa same_person(4, born_alike)",
    "Ba same_person(2, born_alike)",
    "Ca same_person(4, born_alike)",
  ]

  // These share a spelling, so they're a doubt already.
  expect asked(["a 종태/鍾泰 {facts}", "a 종태/鍾太 {facts}"])
    == ["Aa same_person(4, conflict(names))", "Ba same_person(2, conflict(names))"]

  // A gives his father, and B his birthday.
  expect asked([
    "a 종태 died=1880-01-02 birth-parent=f",
    "a 종태 born=1815-03-02 died=1880-01-02",
    "a 종대 {facts}",
  ])
    == [
      "Aa same_person(6, born_alike)",
      "Ba same_person(6, born_alike)",
      "Ca same_person(2, born_alike)",
    ]
}

test "twins aren't asked about, nor brothers without one day of birth and one birth parent" {
  facts = "born=1815-03-02 birth-parent=f"
  expect asked(["a 종태 {facts}; b 종대 {facts}", "a 종태 {facts}", "b 종대 {facts}"]) == []
  expect asked(["a 종태 born=1815-03 birth-parent=f", "a 종대 born=1815-03 birth-parent=f"]) == []
  other = each("born=lunar_1815-03-02 birth-parent=f", "born=1815-03-02 adoptive-parent=f")
  expect asked(["a 종태 {facts}", "a 종대 {other}"]) == []
}

test "one branch's children in two spellings are asked about, if they sound or were born alike" {
  day = "born=1815-03-02"
  (first, second, is_asked) = each(
    ("종렬", "종열", true),
    ("종렬/鍾烈", "종열 born=1815", true),
    ("녀", "여", true),
    ("종렬 {day}", "/鍾烈 {day}", true),
    ("종렬", "/鍾烈", false),
    ("종렬 born=1815-03", "/鍾烈 born=1815-03", false),
    ("종렬 {day}", "/鍾烈 born=lunar_1815-03-02", false),
    ("종렬 born=1815", "종열 born=1816", false),
    ("종렬/鍾烈", "종열/鍾列", false),
    ("종렬 {day} sex=male", "/鍾烈 {day} sex=female", false),
    ("종렬 {day}", "종태 {day}", false),
  )

  family = "a {first} birth-parent=f; b {second} {each("birth", "adoptive")}-parent=f"
  expect asked([family]) == if is_asked { ["Aa same_person(3, listed_twice)"] } else { [] }
}

test "only a branch that lists both spellings is asked, and another's entry may settle it" {
  twice = "a 종렬 born=1815-03-02 birth-parent=f; b /鍾泰 born=1815-03-02 birth-parent=f"
  expect asked([twice, "a 종렬 birth-parent=f"]) == ["Aa same_person(3, listed_twice)"]
  expect asked([twice, twice])
    == ["Aa same_person(3, listed_twice)", "Ba same_person(6, listed_twice)"]
  expect asked([twice, "a 종렬/鍾烈 birth-parent=f"]) == []
}

test "a child in two spellings is still asked about once another branch gives both scripts" {
  expect asked([
    "a 종렬 born=1815-03-02 died=1880-01-02 birth-parent=f; b /鍾烈 born=1815-03-02 birth-parent=f",
    "a 종렬/鍾烈 died=1880-01-02",
  ]) == ["Aa same_person(3, listed_twice)"]
}

// The branches' entries that are asked about a possible adoption.
fn asked_if_adopted(branches: [Str]) -> Text {
  asked(branches).filter(query => query.contains(", adoption(")).map(query => query[..2]).join(" ")
}

test "a possible adoption takes a real name, and a year of birth or parents who are siblings" {
  (ours, theirs, expected) = each(
    ("영호 birth-parent=a", "영호 adoptive-parent=b", "Ac Bc"),
    ("영호 adoptive-parent=a", "영호 birth-parent=y", "Ac Bc"),
    ("영호 born=1850-06 birth-parent=a", "영호 born=lunar_1850 adoptive-parent=x", "Ac Bc"),
    ("영호 born=1850 birth-parent=a", "영호 adoptive-parent=x", ""),
    ("영호 born=1850 birth-parent=a", "영호 born=1851 adoptive-parent=b", ""),
    ("영호 birth-parent=a", "영호 birth-parent=b", ""),
    ("영호 birth-parent=a", "영호 birth-parent=x adoptive-parent=b", ""),
    ("영호 birth-parent=a", "/永浩 adoptive-parent=b", ""),
    ("녀/女 born=1850 birth-parent=a", "녀/女 born=1850 adoptive-parent=b", ""),
  )

  elders = "b 종태 birth-parent=f; x 만수; y 종민 adoptive-parent=f"
  expect asked_if_adopted(["a 종수 birth-parent=f; c {ours}", "{elders}; c {theirs}"]) == expected
}

test "each branch is asked once about a possible adoption, even if it lists both" {
  born = "{uncles}; c 영호 birth-parent=a"
  adopted = "d 영호 adoptive-parent=b"
  expect asked_if_adopted(["{born}; {adopted}"]) == "Ac"
  expect asked_if_adopted([born, "{born}; {adopted}", "{uncles}; {adopted}"]) == "Ac Bc Cd"
}

test "a man isn't taken for the namesake whom he adopted" {
  expect asked_if_adopted(["a 종수 born=1820 birth-parent=f; b 종수 born=1820 adoptive-parent=a"])
    == ""
}

test "a pair that's already asked about isn't asked about as an adoption, even of a third branch" {
  born = "{uncles}; c 영호 birth-parent=a"
  expect asked([born, born, "{uncles}; c 영호 adoptive-parent=a"])
    == ["Ac same_person(12, kind_of_link)", "Cc same_person(4, kind_of_link)"]
}

test "a birth is compared with the date that the register shows for the birth parent" {
  father = "a 종수 birth-parent=f"
  expect asked(["{father}; c 영호 born=1819 birth-parent=a", "{father} born=1820"])
    == ["Ac born_before_parent(2)"]
  expect asked(["{father} born=1820; c 영호 born=1820-03 birth-parent=a", "{father} born=1820-04"])
    == ["Ac born_before_parent(2)"]
  expect asked(["{father} born=1820; c 영호 born=1820-03 birth-parent=a"]) == []
  expect asked(["{father} born=1820; c 영호 born=1819 adoptive-parent=a"]) == []

  // A gives the son's birth, and only B gives his father.
  expect asked([
    "c 영호 born=1819 died=1880-01-02",
    "{father} born=1820; c 영호 died=1880-01-02 birth-parent=a",
  ]) == ["Ac born_before_parent(4)"]
}

test "a death is asked about only if it's surely before the birth" {
  expect asked(["a 종수 born=1820-04-01 died=lunar_1820-01-25 birth-parent=f"])
    == ["Aa died_before_birth"]
  died = each("lunar_1820-01-25", "1820-03-02", "1820-03", "1820")
  expect asked(["a 종수 born=1820-03-02 died={died} birth-parent=f"]) == []
}

test "of the founder's ancestors and their other children, only the earliest is asked about" {
  top = "g 만수 died=1750-01-02"
  edition = Edition.of(
    families.lineage(),
    families.branches([
      "{top}; p 만석 birth-parent=g; f 재문 generation=1 {each("birth", "adoptive")}-parent=p",
      "{top}; u 만일 birth-parent=g; x 만덕",
    ]),
  )

  expect find(edition).map(query => "{query.entry} {query.question}")
    == ["1 above_founder", "4 above_founder", "6 unconnected([])"]
  expect edition.generations.filter_map(generation => generation) == [1]
}

test "a confirmation stops one kind of query, for all of one person's entries" {
  family = "a 영수 generation=3 born=1820 died=1810 birth-parent=f; b 민수 birth-parent=f"
  (topic, stopped) = each(
    ("name", "departs_from_table(2)"),
    ("dates", "died_before_birth"),
    ("generation", "generation_differs(2, [])"),
  )

  before = asked([family, "a 영수 generation=3 birth-parent=f"])
  expect before.has("Aa {stopped}")
  expect asked([family, "a 영수 generation=3 birth-parent=f"], "confirm B/a about={topic}")
    == before.filter(query => query != "Aa {stopped}" and query != "Ba {stopped}")
}

test "a confirmation belongs to the person whom the query is about" {
  family =
    "a 종수 generation=3 born=1820 birth-parent=f; b 영호 generation=4 born=1810 birth-parent=a"
  expect asked([family], "confirm A/a about=dates; confirm A/b about=generation")
    == ["Aa generation_differs(2, [3])", "Ab born_before_parent(2)"]
  expect asked([family], "confirm A/b about=dates; confirm A/a about=generation") == []
}

test "confirming an ancestor doesn't excuse a line that never reaches the founder" {
  expect asked(["x 만덕"], "confirm A/x about=ancestor") == ["Ax unconnected([])"]
}

test "a chosen line stops the queries about which to follow, but not those about a link" {
  chosen = "line A/c along=birth"
  (ours, theirs) = each(("", ""), ("line=birth", "line=adoptive"))
  expect asked(
    ["{uncles}; {son} birth-parent=a {ours}", "{uncles}; {son} adoptive-parent=b {theirs}"],
    chosen,
  ) == []
  expect asked(["{uncles}; {son} birth-parent=a line=adoptive"], chosen) == []
  expect asked(["{uncles}; {son} birth-parent=a adoptive-parent=a"], chosen)
    == ["Ac birth_and_adoption(2)"]
}

test "people who are different aren't asked about again, whatever the doubt was" {
  birth = "born=1815-03-02 birth-parent=f"
  (ours, theirs) = each(
    ("종수 born=1820 birth-parent=f", "종수 born=1821 birth-parent=f"),
    ("종수 birth-parent=f", "종수 adoptive-parent=f"),
    ("종수 birth-parent=f", "/鍾洙 birth-parent=f"),
    ("/女 birth-parent=f", "/女 birth-parent=f"),
    ("종태 {birth}", "종대 {birth}"),
  )

  expect asked(["a {ours}", "a {theirs}"]).size == 2
  expect asked(["a {ours}", "a {theirs}"], "different B/a with=A/a") == []
}

test "an answer about two entries goes for their people" {
  father = "a 종수 born=1820 birth-parent=f"
  expect asked([father, father, "a 종수 born=1821 birth-parent=f"], "different B/a with=C/a") == []
  expect asked(["{father}; b 종수 birth-parent=f"], "different A/a with=A/b") == []
  expect asked([father, "x 종수"], "different A/a with=B/x") == ["Bx unconnected([])"]
}

test "a branch that lists someone twice is asked only once whether they're someone else" {
  daughter = "a /女 birth-parent=f"
  expect asked(["{daughter}; b /女 birth-parent=f", daughter], "same A/a with=A/b")
    == ["Aa same_person(5, unnamed)", "Ba same_person(2, unnamed)"]
}

test "what's set aside raises no query" {
  expect asked(
    ["a 종수/宗洙 born=1820 died=1810 birth-parent=f; b 영호 born=1815 birth-parent=a"],
    "set-aside A/a hanja=宗洙 born=1820",
  ) == []
}

test "a wrong generation number is asked about once, even across a link" {
  link = "link B/x kind=birth parent=A/a"
  expect asked(
    ["a 종수 birth-parent=f", "x 영호 generation=1; y 상민 generation=2 birth-parent=x"],
    link,
  ) == ["Bx generation_differs(3, [5])"]
  expect asked(["a 종수 generation=3 birth-parent=f", "x 영호 generation=4"], link)
    == ["Aa generation_differs(2, [4])"]
}

test "a link may give the founder a parent, who's then asked about as his ancestor" {
  expect asked(["x 만석"], "link association/founder kind=birth parent=A/x") == ["Ax above_founder"]
}

test "a link settles a missing parent, but not which line to follow" {
  link = "link B/c kind=adoptive parent=A/b"
  expect asked([uncles, "{son} birth-parent=f line=adoptive"], link) == []
  expect asked([uncles, "{son} birth-parent=f"], link) == ["Bc line_undeclared"]
}
