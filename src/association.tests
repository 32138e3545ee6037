fn refusal(contents: Str) -> Text {
  _ = read("<lineage name='해솔 한씨'>{contents}</lineage>") catch e { return e.reason }
  "accepted"
}

test "the founder and the table are read" {
  association = read("""
    <lineage name="해솔 한씨">
      <founder hangul="재문" hanja="在文" died="1850"/>
      <syllable generation="2" position="first" hangul="종" hanja="鍾"/>
      <syllable generation="3" position="last" hanja="浩"/>
    </lineage>
    """)

  expect association.lineage == "해솔 한씨" and association.founder.name.label() == "재문(在文)"
  expect association.founder.died?.year == 1850
  expect association.syllables.map(row => "{row.generation} {row.position} {row.name.label()}")
    == ["2 first 종(鍾)", "3 last 浩"]
}

test refusal {
  `<founder hangul="가"/>`                 => "accepted"
  ""                                       => "<founder> is missing"
  `<founder hangul="가"/><founder hangul="나"/>` => `<founder hangul="나">: it isn't expected here`
  `<syllable hangul="가나"/>`              => `<syllable hangul="가나">: a syllable is one character in each script`
  `<syllable hangul="가"/>`                => `<syllable hangul="가">: generation is missing`
  `<syllable generation="2" hangul="가"/>` => `<syllable generation="2">: position is missing`
}

// Whom the table is for, or else why the file is refused.
fn table_for(attribute: Str) -> Text {
  association = read("<lineage name='한' {attribute}><founder hangul='가'/></lineage>") catch e {
    return e.reason
  }

  association.table_for.name
}

test table_for {
  ""                     => "everyone"
  "table-for=''"         => "everyone"
  "table-for='everyone'" => "everyone"
  "table-for='sons'"     => "sons"
  "table-for='men'"      => `<lineage name="한">: table-for="men" should be sons or everyone`
  "table-for='Sons'"     => `<lineage name="한">: table-for="Sons" should be sons or everyone`
}
