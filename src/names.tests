import ./families { name }

// Whether two names are shared, and whether they differ.
fn comparison(first: Str, second: Str) -> (Bool, Bool) {
  (name(first).is_shared_with(name(second)), name(first).differs_from(name(second)))
}

test comparison {
  "영호/永浩", "영호/永浩" => (true, false)
  "영호/永浩", "영호/"     => (true, false)
  "영호/永浩", "/永浩"     => (true, false)
  "영호/", "/永浩"         => (false, false)
  "영호/永浩", "영호/永鎬" => (true, true)
  "영호/永浩", "영오/永浩" => (true, true)
  "영호/永浩", "영수/永洙" => (false, true)
  "영렬/永烈", "영열/永烈" => (true, false)
  "영렬/", "영열/"         => (false, false)
}

test initial_form {
  '렬' => '열'
  '룡' => '용'
  '녕' => '영'
  '리' => '이'
  '락' => '낙'
  '남' => '남'
  '힣' => '힣'
  '龍' => '龍'
}

// The claims share `letters_of` with the code, so this goes by Unicode's own decomposition.
test "every syllable follows the initial sound rule" {
  for syllable in '가'..='힣' {
    var letters = unicode.nfd("{syllable}").replace("\u{1105}", "\u{1102}")  // ㄹ becomes ㄴ,
    for start in ["냐", "녀", "녜", "뇨", "뉴", "니"] {
      // and then ㅇ.
      if letters.starts_with(unicode.nfd(start)) {
        letters = letters.replace("\u{1102}", "\u{110b}")
      }
    }

    expect "{initial_form(syllable)}" == unicode.nfc(letters)
  }
}

test "differences in typing are ignored, and kept" {
  typed =
    each(unicode.nfd("영룡") + "/", " 영 룡/", "/永\u{f9c4}", "/永龍\u{fe00}", "/永\u{3000}龍")
  expect comparison(typed, "영룡/永龍") == (true, false)
  expect name(typed).label() == typed.replace("/", "")
}

test "a name needs one script" {
  expect Name.of(" ", "\u{200b}") is none
  expect name("영호/永浩").label() == "영호(永浩)"
}
