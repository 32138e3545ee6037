import ./answers
import ./families

// The people that have several entries, as in "Aa=Bb".
fn merged(branches: [Str], given: Str = "") -> Text {
  all = families.pooled(branches)
  groups = group(all, Leads.new(all), Answers.of(all, answers.read(families.answers_xml(given))))
  families.describe_merged(all, groups.members)
}

test "a whole family of shared names merges nobody" {
  family =
    "a 종수/鍾洙 generation=2; b 영호/永浩 born=1850 birth-parent=a; c 상민/相敏 birth-parent=b"
  expect merged([family, family]) == ""
}

test "a founder and dates elsewhere in the files don't vouch for a family of names" {
  family =
    "f 재문 generation=1; g 종태 born=1815-03-02 birth-parent=f; a 종수; b 영호 birth-parent=a"
  expect merged([family, family]) == "Af=Bf Ag=Bg"
}

test "one match spreads to ancestors, descendants and cousins" {
  family = """
    a 재문; b 종수 birth-parent=a; c 영호 {each("born=1850-03-02", "died=1910-01-05", "born=1850 died=1910")} birth-parent=b
    d 상민 adoptive-parent=c; e 종태 birth-parent=a; f 영수 birth-parent=e
    """

  expect merged([family, family]) == "Aa=Ba Ab=Bb Ac=Bc Ad=Bd Ae=Be Af=Bf"
}

test "cousins with one name stay apart" {
  expect merged([
    "a 재문 generation=1; b 종수 birth-parent=a; c 영호/永浩 born=1850 birth-parent=b",
    "a 재문 generation=1; b 종태 birth-parent=a; c 영호/永浩 born=1850 birth-parent=b",
  ]) == "Aa=Ba"
}

test "cousins with one name, one birthday and fathers of one name stay apart" {
  below = "b 종수 birth-parent=a; c 영호 birth-parent=b; d 상민 born=1880-03-02 birth-parent=c"
  expect merged(["a 재문; {below}", "a 재덕; {below}"]) == ""
}

test "a slip in an ancestor's record doesn't keep the descendants apart" {
  below = "b 종수 birth-parent=a; c 영호 birth-parent=b; d 상민 born=1880-03-02 birth-parent=c"
  expect merged(["a 재문 born=1790; {below}", "a 재문 born=1791; {below}"]) == "Ab=Bb Ac=Bc Ad=Bd"
  expect merged(["a 재문/在文; {below}", "a 재문/在汶; {below}"]) == "Ac=Bc Ad=Bd"
}

test "an entry in both scripts connects entries in one" {
  expect merged(["a 재문 generation=1", "b /在文 generation=1"]) == ""
  expect merged(["a 재문 generation=1", "b /在文 generation=1", "c 재문/在文 generation=1"])
    == "Aa=Bb=Cc"
}

test "an adopted son is matched by his dates across two fathers" {
  expect merged([
    "a 종수; b 영호 born=1850-03-02 birth-parent=a",
    "a 종태; b 영호 born=1850-03-02 adoptive-parent=a",
  ]) == "Ab=Bb"
}

test "a birth son isn't taken for an adopted son of the same name" {
  expect merged([
    "a 재문 generation=1; b 종수 birth-parent=a",
    "a 재문 generation=1; b 종수 adoptive-parent=a",
  ]) == "Aa=Ba"
}

test "an entry that fits two brothers is merged with neither" {
  brothers = "a 재문 generation=1; b 종수/鍾洙 birth-parent=a; c 종수/鍾秀 birth-parent=a"
  vague = "a 재문 generation=1; d 종수 birth-parent=a"
  expect merged([brothers, vague]) == "Aa=Ba" and merged([vague, brothers]) == "Aa=Ba"
  expect merged([brothers, vague, brothers]) == "Aa=Ba=Ca Ab=Cb Ac=Cc"
}

test "an entry that fits one namesake by parent and another by date is merged with neither" {
  expect merged([
    "a 재문 generation=1; b 종수 birth-parent=a; c 종수 died=1900-01-02 birth-parent=a",
    "a 재문 generation=1; b 종수 born=1820 birth-parent=a",
    "b 종수 born=1825 died=1900-01-02",
  ]) == "Aa=Ba"
}

test "a match is made once its rival has been ruled out" {
  // Bb could be Ab or Ac, until Cp shows that Ac's father isn't called 종태.
  expect merged([
    "b 영호 born=1850-03-02; c 영호 born=1850-03-02 birth-parent=p; p /鍾洙 died=1890-01-02",
    "b 영호 born=1850-03-02 birth-parent=p; p 종태",
    "p 종수/鍾洙 died=1890-01-02",
  ]) == "Ab=Bb Ap=Cp"
}

test "a rival isn't ruled out by the match that they compete with" {
  // Once Ac and Db are one, they fit Bb, a man, as well as Cb, a woman.
  expect merged([
    "b 종수 born=1820-03-02; c 종수 born=1820-03-02 died=1900-01-02",
    "b 종수 born=1820-03-02 sex=male",
    "b /鍾洙 died=1900-01-02 sex=female",
    "b 종수/鍾洙 died=1900-01-02",
  ]) == "Ac=Db"
}

test "a son who died young isn't merged with the brother who was later given his name" {
  expect merged([
    "a 재문 generation=1; b 종수 died=1820 birth-parent=a",
    "a 재문 generation=1; b 종수 born=1825 birth-parent=a",
  ]) == "Aa=Ba"
}

test "namesakes whom their branches number 1 aren't merged, unless they're the founder" {
  family = "a 종수 generation=1; b 영호 birth-parent=a"
  expect merged(["f 재문 generation=1", family, family]) == ""
}

test "a rival counts even if the merge that brought them in has only just been made" {
  // Once Ab and Bb are one, he fits both Cb and Db, who can't be each other.
  expect merged([
    "a 재문 generation=1; b 종수 born=1820-03-02 birth-parent=a",
    "b 종수 born=1820-03-02 died=1880-01-02",
    "a 재문 generation=1; b 종수/鍾洙 birth-parent=a",
    "b 종수/鍾秀 died=1880-01-02",
  ]) == "Aa=Ca Ab=Bb"
}

test "an entry that fits both a man and his grandson is merged with neither" {
  expect merged([
    "a 재문 generation=1; b 종수 born=1820-03-02; c 영호 birth-parent=b adoptive-parent=a",
    "a 재문 generation=1; c 영호 adoptive-parent=a; d 종수 died=1900-01-02 birth-parent=c",
    "x 종수 born=1820-03-02 died=1900-01-02",
  ]) == "Aa=Ba Ac=Bc"
}

test "children who have only a word in place of a name aren't merged on their father" {
  family = "a 재문 generation=1; b {each("/女", "녀", "여", "/未詳", "미상", "/失傳", "실전")} birth-parent=a"
  expect merged([family, family]) == "Aa=Ba"
}

test "a word stands in for a name however it's typed, but only as a whole spelling" {
  (child, is_merged) = each(
    ("/\u{f981}", false),
    ("미\u{200b}상", false),
    ("女", false),
    ("여/女", false),
    ("순이/女", true),
    ("미상/鍾洙", true),
    ("여진", true),
    ("/長女", true),
  )

  family = "a 재문 generation=1; b {child} {each("birth", "adoptive")}-parent=a"
  expect merged([family, family]) == if is_merged { "Aa=Ba Ab=Bb" } else { "Aa=Ba" }
}

test "unnamed people are still merged by their dates, or by a child" {
  family = "a 재문 generation=1; b 미상 birth-parent=a"
  dated = "{family} {each("born=1820-03-02", "died=1880-01-02", "born=1820 died=1880")}"
  expect merged([dated, dated]) == "Aa=Ba Ab=Bb"

  with_son = "{family}; c 민수 born=1843-05-06 birth-parent=b"
  expect merged([with_son, with_son]) == "Aa=Ba Ab=Bb Ac=Bc"
}

test "brothers born nearly two years apart aren't merged, though their calendars differ" {
  expect merged([
    "a 재문 generation=1; b 종수 born=lunar_1820-01-02 birth-parent=a",
    "a 재문 generation=1; b 종수 born=1821-12-20 birth-parent=a",
  ]) == "Aa=Ba"
}

test "a third entry can't join two whose months differ across the calendars" {
  son = "a 재문 generation=1; b 종수 birth-parent=a"
  expect merged(["{son} born=lunar_1820-01", "{son} born=1820", "{son} born=1820-06"]) == "Aa=Ba=Ca"
}

test "different entries stay apart, even through a third" {
  son = "a 재문 generation=1; b 종수 birth-parent=a"
  answer = each("different A/b with=B/b", "different B/b with=A/b")
  expect merged([son, son], answer) == "Aa=Ba"
  expect merged([son, son, son], answer) == "Aa=Ba=Ca"
}

test "an answer can rule out a rival" {
  vague = "a 재문 generation=1; b 종수 birth-parent=a"
  expect merged(["{vague}; c 종수 birth-parent=a", vague], "different A/b with=B/b")
    == "Aa=Ba Ac=Bb"
}

test "an answer needs no shared name, and is evidence for parents and children" {
  expect merged(
    [
      "a 재문; b 종수 birth-parent=a; c 영호 birth-parent=b",
      "a 재문; b /鍾洙 birth-parent=a; c 영호 birth-parent=b",
    ],
    "same A/b with=B/b",
  ) == "Aa=Ba Ab=Bb Ac=Bc"
}

test "neither a rival nor lines that diverge stop an answer" {
  vague = "a 재문 generation=1; b 종수 birth-parent=a"
  expect merged(["{vague}; c 종수 birth-parent=a", vague], "same A/c with=B/b") == "Aa=Ba Ac=Bb"

  below = "b 종수 birth-parent=a; c 영호 birth-parent=b"
  expect merged(["a 재문; {below}", "a 재덕; {below}"], "same A/c with=B/c") == "Ac=Bc"
}

test "an answer joins one branch's entries, but not their children" {
  family = "a 재문 generation=1; b 종수 birth-parent=a; d 영호 birth-parent=b"
  expect merged(["{family}; c 종수; e 영호 birth-parent=c", family], "same A/b with=A/c")
    == "Aa=Ba Ab=Ac=Bb"
}

test "the search works down through an answer's merge, as through any other" {
  // Taken in the order that they're listed, the grandsons would be merged on their birthday.
  family = "c 영호 born=1850-03-02 birth-parent=b; b 종수 birth-parent=f"
  edition = families.answered(
    [family, family],
    "same A/f with=association/founder; same B/f with=association/founder",
  )

  expect edition.register.groups.merges.map(merge => edition.register.entries()[merge.second].id)
    == ["f", "f", "b", "c"]
}

test "the search works down to a link, through ancestors whom only one branch lists" {
  // Taken in the order that they're listed, the sons would be merged on their birthday.
  son = "d 상민 born=1880-03-02 birth-parent=c"
  edition = families.answered(
    ["{son}; c 영호 birth-parent=b; b 종수 birth-parent=a; a 만수 birth-parent=f", "{son}; c 영호"],
    "link B/c kind=birth parent=A/b",
  )

  expect edition.register.groups.merges.map(merge => edition.register.entries()[merge.second].id)
    == ["f", "f", "c", "d"]
}
