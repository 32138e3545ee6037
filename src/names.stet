// Given names, in Korean letters (hangul) and Chinese characters (hanja), and how two compare.
import unicode

// A name in one script. Comparisons use `key`, so that `written` never has to be tidied.
pub type Spelling { pub readonly written: Text, pub readonly key: Text }

// Returns none if there's nothing to see in the text.
pub fn Spelling.of(written: Str) -> Spelling? {
  claim if result is some(spelling) { spelling.written == written }

  key = comparison_key(written)
  if key.is_empty() { none } else { Spelling { written, key } }
}

// Removes the differences that come from typing. NFC joins hangul that was saved letter by letter,
// and unifies the hanja that Korean fonts encode once for each reading.
fn comparison_key(written: Str) -> Text {
  var visible = ""
  for character in written.chars {
    if not character.is_space() and not unicode.is_default_ignorable(character) {
      visible.push_char(character)
    }
  }

  unicode.nfc(visible)
}

// Old registers write these for a daughter, or for a name that's unknown or lost.
const stand_ins: List<Str> = ["女", "녀", "여", "未詳", "미상", "失傳", "실전"]

// Whether the whole spelling is a word that stands in for a name.
pub fn Spelling.is_stand_in(self) -> Bool { stand_ins.has(@key) }

// Spellings that differ only by the initial sound rule have the same sound.
pub fn Spelling.sound(self) -> List<Char> { @key.char_list().map(initial_form) }

pub data Name { hangul: Spelling?, hanja: Spelling? }

// Returns none if both spellings are blank.
pub fn Name.of(hangul: Str, hanja: Str) -> Name? {
  name = Name { hangul: Spelling.of(hangul), hanja: Spelling.of(hanja) }
  if name.is_blank() { none } else { name }
}

pub fn Name.is_blank(self) -> Bool { @hangul is none and @hanja is none }

pub fn Name.spellings(self) -> List<Spelling> { [@hangul, @hanja].filter_map(spelling => spelling) }

// The spellings that are more than a word that stands in for a name.
pub fn Name.real_spellings(self) -> List<Spelling> {
  @spellings().filter(spelling => not spelling.is_stand_in())
}

// The name as it was written, as in 영호(永浩).
pub fn Name.label(self) -> Text {
  if @hangul is some(hangul) and @hanja is some(hanja) {
    return "{hangul.written}({hanja.written})"
  }

  @spellings().map(spelling => spelling.written).join("")
}

// Whether the names are spelled alike in at least one script. They may still differ in the other.
pub fn Name.is_shared_with(self, other: Name) -> Bool {
  (@hangul is some(ours) and other.hangul is some(theirs) and ours.key == theirs.key)
    or (@hanja is some(ours) and other.hanja is some(theirs) and ours.key == theirs.key)
}

// Whether a spelling that they share is more than a word that stands in for a name.
pub fn Name.shares_real_name_with(self, other: Name) -> Bool {
  are_one_real_name(@hangul, other.hangul) or are_one_real_name(@hanja, other.hanja)
}

fn are_one_real_name(first: Spelling?, second: Spelling?) -> Bool {
  first is some(ours)
    and second is some(theirs)
    and ours.key == theirs.key
    and not ours.is_stand_in()
}

// README.md's rule for names that contradict each other.
pub spec fn differ(first: Name, second: Name) -> Bool {
  (first.hanja is some(ours) and second.hanja is some(theirs) and ours.key != theirs.key)
    or (first.hangul is some(ours)
      and second.hangul is some(theirs)
      and not are_variants(ours.key.chars.remaining(), theirs.key.chars.remaining()))
}

spec fn are_variants(first: [Char], second: [Char]) -> Bool {
  first.size == second.size and every at, ours in first { is_variant(ours, second[at]) }
}

// Two syllables may differ only in their first letter: ㄹ or ㄴ, or before a y sound, ㅇ too.
spec fn is_variant(first: Char, second: Char) -> Bool {
  first == second
    or (letters_of(first) is some(ours)
      and letters_of(second) is some(theirs)
      and ours.vowel == theirs.vowel
      and ours.final == theirs.final
      and can_vary(ours)
      and can_vary(theirs))
}

spec fn can_vary(letters: Letters) -> Bool {
  letters.initial == rieul
    or letters.initial == nieun
    or (letters.initial == ieung and letters.has_y_sound())
}

// Whether the names disagree in a script that both give.
pub fn Name.differs_from(self, other: Name) -> Bool {
  claim result == differ(self, other)

  if @hanja is some(ours) and other.hanja is some(theirs) and ours.key != theirs.key { return true }

  @hangul is some(ours) and other.hangul is some(theirs) and not ours.sounds_like(theirs)
}

// Some characters are written in hangul in two ways, such as 烈 as 렬 or 열, and 龍 as 룡 or 용,
// and branches choose differently. Such spellings don't contradict each other.
pub fn Spelling.sounds_like(self, other: Spelling) -> Bool {
  claim result == are_variants(@key.chars.remaining(), other.key.chars.remaining())

  prove every ours: Char {
    every theirs: Char {
      (initial_form(ours) == initial_form(theirs)) == is_variant(ours, theirs)
    }
  } by {
    variants_share_a_form(ours, theirs)
  }

  @key == other.key or @sound() == other.sound()
}

proof fn variants_share_a_form(first: Char, second: Char) {
  claim (initial_form(first) == initial_form(second)) == is_variant(first, second)
}

// How a syllable is written at the start of a word, by the initial sound rule (두음 법칙).
pub fn initial_form(syllable: Char) -> Char {
  letters = letters_of(syllable) else return syllable
  if letters.initial != rieul and letters.initial != nieun { return syllable }

  initial = if letters.has_y_sound() { ieung } else { nieun }
  code = Int(syllable) + (initial - letters.initial) * vowel_count * final_count
  Char.of(u32(code)) else panic("every initial has every syllable")
}

// A syllable's letters, as Unicode numbers them. It orders the syllables by these three in turn.
data Letters { initial: Int, vowel: Int, final: Int }

const vowel_count = 21
const final_count = 28
const nieun = 2   // ㄴ
const rieul = 5   // ㄹ
const ieung = 11  // ㅇ

fn letters_of(syllable: Char) -> Letters? {
  if syllable is not '가'..='힣' { return none }

  number = Int(syllable) - Int(Char('가'))
  Letters {
    initial: number / (vowel_count * final_count),
    vowel: number % (vowel_count * final_count) / final_count,
    final: number % final_count,
  }
}

// Whether the vowel is ㅑ, ㅕ, ㅖ, ㅛ, ㅠ or ㅣ.
fn Letters.has_y_sound(self) -> Bool { @vowel is 2 | 6 | 7 | 12 | 17 | 20 }
