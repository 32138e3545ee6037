import ./families { refusal }

test "an answer can't join entries that contradict each other" {
  (ours, theirs, words) = each(
    ("미상", "종수", "disagree on the name"),
    ("종수 sex=male", "종수 sex=female", "disagree on the sex"),
    ("종수 born=1823", "종수 born=1825", "disagree on the date of birth"),
    ("종수 died=1880", "종수 died=lunar_1881", "disagree on the date of death"),
    ("종수 died=1820", "종수 born=1825", "give a death before the birth"),
    (
      "종수 birth-parent=f",
      "종수 birth-parent=p; p 만석",
      "have birth parents whose names disagree, A/f and B/p",
    ),
  )

  expect refusal(["a {ours}", "a {theirs}"], "same B/a with=A/a")
    == "the answers would make one person of A/a and B/a, but A/a and B/a {words}"
}

test "a chain of answers can't join entries that are different" {
  expect refusal(
    ["a 종수", "a 종수", "a 종수"],
    "same A/a with=B/a; same C/a with=B/a; different C/a with=A/a",
  )
    == "the answers would make one person of A/a, B/a and C/a, but another says that A/a and C/a are different"
}

test "an answer that two entries are different is named before their contradiction" {
  expect refusal(["a 종수", "a 종태"], "same A/a with=B/a; different A/a with=B/a")
    .ends_with("but another says that A/a and B/a are different")
}

test "an answer can't make someone their own ancestor" {
  kind = each("birth", "adoptive")
  expect refusal(["a 종수; b 종수 {kind}-parent=a"], "same A/a with=A/b")
    == "the answers would make one person of A/a and A/b, but that person would be their own ancestor"
}

test "the other answers on a loop are named, and those above and below it aren't" {
  below = "c 상민 birth-parent=b"
  expect refusal(
    [
      "b 영호 birth-parent=z; {below}; z 종수 birth-parent=f",
      "b 영호; {below}; z 종수 adoptive-parent=b",
    ],
    "same A/f with=B/f; same A/b with=B/b; same A/c with=B/c; same A/z with=B/z",
  )
    == "the answers would make one person of A/z and B/z, but that person would be their own ancestor, with A/b and B/b as one person"
}

test "the links on a loop are named, and those above and below it aren't" {
  links = """
    link B/b kind=birth parent=A/a; link B/b kind=birth parent=A/a by=한동석
    link A/a kind=birth parent=B/f; link A/d kind=birth parent=B/c
    """

  expect refusal(
    ["a 종수; d 상민", "b 영호; c 종수 adoptive-parent=b"],
    "{links}; same A/a with=B/c",
  )
    == "the answers would make one person of A/a and B/c, but that person would be their own ancestor, with B/b as a child of A/a"
}

test "an answer can't join entries if a linked parent's name disagrees with the other's" {
  expect refusal(
    ["a 종수 birth-parent=f; p 만석", "a 종수"],
    "link B/a kind=birth parent=A/p; same A/a with=B/a",
  )
    == "the answers would make one person of A/a and B/a, but A/a and B/a have birth parents whose names disagree, A/f and A/p"
}
