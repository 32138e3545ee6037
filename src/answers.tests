import ./families

// Why the answers are refused, where one branch has the entries a and b/1.
fn refusal(contents: Str) -> Text {
  all = families.pooled(["a 종수; b/1 종태"])
  _ = Answers.of(all, read("<answers>{contents}</answers>")) catch e { return e.reason }
  "accepted"
}

test refusal {
  ""                                         => "accepted"
  `<confirm entry="A/b/1" about="name" by="한미경, 전화"/>` => "accepted"
  `<confirm entry="A/b" about="name" by="A"/>` => "an answer names A/b, but there's no such entry"
  `<confirm entry="a" about="name" by="A"/>` => "an answer names a, but there's no such entry"
  `<confirm about="name" by="A"/>`           => `<confirm about="name">: entry is missing`
  `<confirm about="name" entry="A/a" by=" "/>` => `<confirm entry="A/a">: by is missing`
  `<confirm entry="A/a" by="A"/>`            => `<confirm entry="A/a">: about is missing`
  `<confirm entry="A/a" about="sex" by="A"/>` => `<confirm entry="A/a">: about="sex" should be name, dates, generation or ancestor`
  `<confirm entry="A/a" about="name" by="A" on="1"/>` => `<confirm entry="A/a">: on isn't a known attribute`
  `<confirm entry="A/a" about="name" by="A">예</confirm>` => `<confirm entry="A/a">: the text "예" isn't expected here`
  `<line entry="A/a" along="birth" by="A"/>` => "accepted"
  `<line entry="A/a" parent="A/b/1" by="A"/>` => `<line entry="A/a">: parent isn't a known attribute`
  `<line entry="A/a" by="A"/>`               => `<line entry="A/a">: along is missing`
  `<line entry="A/a" along="both" by="A"/>`  => `<line entry="A/a">: along="both" should be birth or adoptive`
  `<different entry="A/a" with="A/b/1" by="A"/>` => "accepted"
  `<different entry="A/a" with="A/c" by="A"/>` => "an answer names A/c, but there's no such entry"
  `<different entry="A/a" by="A"/>`          => `<different entry="A/a">: with is missing`
  `<different entry="A/a" with="A/a" by="A"/>` => `<different entry="A/a" with="A/a">: an entry can't be paired with itself`
  `<same entry="A/a" with="A/b/1" by="A"/>`  => "accepted"
  `<same entry="A/a" with="A/b/1"/>`         => `<same entry="A/a" with="A/b/1">: by is missing`
  `<same entry="A/a" with="A/a" by="A"/>`    => `<same entry="A/a" with="A/a">: an entry can't be paired with itself`
  `<set-aside entry="A/a" born="" by="A"/>`  => `<set-aside entry="A/a">: hangul, hanja, sex, born or died is needed`
  `<set-aside entry="A/a" birth-parent="b/1" by="A"/>` => `<set-aside entry="A/a">: birth-parent isn't a known attribute`
  `<set-aside entry="A/a" sex="son" by="A"/>` => `<set-aside entry="A/a">: sex="son" should be male or female`
  `<link entry="A/a" kind="birth" parent="A/b/1" by="A"/>` => "accepted"
  `<link kind="birth" parent="A/b/1" by="A"/>` => `<link parent="A/b/1">: entry is missing`
  `<link entry="A/a" parent="A/b/1" by="A"/>` => `<link entry="A/a" parent="A/b/1">: kind is missing`
  `<link entry="A/a" kind="birth" by="A"/>`  => `<link entry="A/a">: parent is missing`
  `<link entry="A/a" kind="birth" parent="A/b/1"/>` => `<link entry="A/a" parent="A/b/1">: by is missing`
  `<link entry="A/a" kind="step" parent="A/b/1" by="A"/>` => `<link entry="A/a" parent="A/b/1">: kind="step" should be birth or adoptive`
  `<link entry="A/a" along="birth" parent="A/b/1" by="A"/>` => `<link entry="A/a" parent="A/b/1">: along isn't a known attribute`
  `<link entry="A/a" kind="birth" parent="A/a" by="A"/>` => `<link entry="A/a" parent="A/a">: an entry can't be paired with itself`
  `<link entry="A/a" kind="birth" parent="A/c" by="A"/>` => "an answer links A/a to A/c, but there's no such entry as A/c"
  `<link entry="A/c" kind="birth" parent="A/a" by="A"/>` => "an answer links A/c to A/a, but there's no such entry as A/c"
  `<agree entry="A/a" by="A"/>`              => `<agree entry="A/a">: it isn't expected here`
}

test "an answer inside another is refused" {
  answer = `confirm entry="A/a" about="name" by="A"`
  expect refusal("<{answer}><{answer}/></confirm>")
    == `<confirm entry="A/a">: it isn't expected here`
}

test "an answer is kept once for each editor who gave it, whatever the order" {
  first = `<confirm entry="A/a" about="name" by="A"/>`
  second = `<confirm entry="A/a" about="name" by="B"/>`
  again = `<confirm by="A" about="name" entry="A/a"/>`
  contents = each("{first}{second}", "{second}{first}", "{first}{second}{again}")
  expect read("<answers>{contents}</answers>").map(answer => answer.by) == ["A", "B"]
}
