import ./families { answered, refusal }

const son = "a 종수/鍾洙 sex=male born=1825-03 died=lunar_1880 birth-parent=f"

// What remains of the son's entry.
fn remaining(answers: Str) -> Text {
  entry = answered([son], answers).register.entries()[2]
  [
    entry.name.hangul?.written,
    entry.name.hanja?.written,
    entry.sex?.name,
    entry.born?.written,
    entry.died?.written,
  ]
    .map(fact => fact else "-")
    .join(" ")
}

test remaining {
  "set-aside A/a hangul=종수"     => "- 鍾洙 male 1825-03 lunar 1880"
  "set-aside A/a hangul=종_수"    => "- 鍾洙 male 1825-03 lunar 1880"
  "set-aside A/a hanja=鍾洙"      => "종수 - male 1825-03 lunar 1880"
  "set-aside A/a sex=male"        => "종수 鍾洙 - 1825-03 lunar 1880"
  "set-aside A/a born=1825-3"     => "종수 鍾洙 male - lunar 1880"
  "set-aside A/a died=lunar_1880" => "종수 鍾洙 male 1825-03 -"
  "set-aside A/a born=1825-03; set-aside A/a sex=male born=1825-03" => "종수 鍾洙 - - lunar 1880"
}

test "a quoted value has to be the one that the entry gives" {
  (attribute, quoted, given) = each(
    ("hangul", "종태", "종수"),
    ("hanja", "鐘洙", "鍾洙"),
    ("sex", "female", "male"),
    ("born", "1825", "1825-03"),
    ("died", "1880", "lunar 1880"),
  )

  answer = "set-aside A/a {attribute}={quoted}"
  expect refusal([son], answer)
    == "an answer sets aside {attribute}=\"{quoted}\" for A/a, but that entry gives \"{given}\""
  expect refusal([if attribute == "hangul" { "a /鍾洙" } else { "a 종수" }], answer)
    .ends_with("for A/a, but that entry gives none")
}

test "an entry with no spelling left has to be joined to one that has one" {
  branches: List<Str> = ["a 미상 birth-parent=f", "a 실전 birth-parent=f", "a 종수"]
  both = "set-aside A/a hangul=미상; set-aside B/a hangul=실전; same A/a with=B/a"
  expect refusal(branches, "{both}; same B/a with=C/a") == "accepted"
  expect refusal(branches, each(both, "set-aside A/a hangul=미상"))
    == "the answers leave A/a with no spelling, and join it to no entry that has one"
}

test "a parent's name that's set aside no longer keeps their children apart" {
  below = "b 영호 born=1850-03-02 birth-parent=a"
  branches: List<Text> = ["a 종수/鍾洙; {below}", "a 종수/鐘洙; {below}"]
  expect answered([branches[0], branches[1]], "").register.people.size == 5
  expect answered([branches[0], branches[1]], "set-aside B/a hanja=鐘洙").register.people.size == 3
}

test "a date that's set aside is no longer evidence" {
  dated = "a 종수 born=1820-03-02"
  expect answered([dated, dated], "set-aside B/a born=1820-03-02").register.people.size == 3
}
