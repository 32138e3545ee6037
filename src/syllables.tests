import ./families { name }

fn verdict(generation: Int, given: Str) -> Verdict {
  table = [
    Syllable { generation: 2, position: :first, name: name("영/永") },
    Syllable { generation: 3, position: :last, name: name("렬/烈") },
    Syllable { generation: 3, position: :first, name: name("병/炳") },
    Syllable { generation: 4, position: :last, name: name("/基") },
    Syllable { generation: 4, position: :last, name: name("규/圭") },
  ]

  compare(table, generation, name(given))
}

test verdict {
  2, "영호/永浩"       => :follows
  2, "영호"            => :follows
  2, "/永浩"           => :follows
  2, "영/永"           => :follows
  2, "영호/榮浩"       => :departs
  2, "용호/永浩"       => :departs
  2, "호영/浩永"       => :departs
  3, "영호/永浩"       => :departs
  3, "승렬/承烈"       => :follows
  3, "승열/承\u{f99f}" => :follows
  3, "병수/炳洙"       => :follows
  4, "민기"            => :not_compared
  4, "민기/敏基"       => :follows
  4, "민수/敏洙"       => :departs
  5, "영호/永浩"       => :not_compared
}

test "a word that stands in for a name counts as no spelling at all" {
  word = each("女", "녀", "여", "未詳", "미상", "失傳", "실전")
  generation = each(2..=5)
  for given in ["{word}/", "/{word}", "{word}/{word}"] {
    expect verdict(generation, given) == :not_compared
  }

  (hangul, hanja) = each(("영호", "永浩"), ("민기", "敏基"))
  expect verdict(generation, "{hangul}/{word}") == verdict(generation, hangul)
  expect verdict(generation, "{word}/{hanja}") == verdict(generation, "/{hanja}")
}
