// Given names, in Korean letters (hangul) and Chinese characters (hanja), and how two compare.
import unicode

// A name in one script. Comparisons use `key`, so that `written` never has to be tidied.
pub type Spelling { pub readonly written: Text, pub readonly key: Text }

// Returns none if there's nothing to see in the text.
pub fn Spelling.of(written: Str) -> Spelling? {
  claim if result is some(spelling) { spelling.written == written }

  key = comparison_key(written)
  if key.is_empty() { none } else { Spelling { written, key } }
}

// Removes the differences that come from typing. NFC joins hangul that was saved letter by letter,
// and unifies the hanja that Korean fonts encode once for each reading.
fn comparison_key(written: Str) -> Text {
  var visible = ""
  for character in written.chars {
    if not character.is_space() and not unicode.is_default_ignorable(character) {
      visible.push_char(character)
    }
  }

  unicode.nfc(visible)
}

pub data Name { hangul: Spelling?, hanja: Spelling? }

// Returns none if both spellings are blank.
pub fn Name.of(hangul: Str, hanja: Str) -> Name? {
  name = Name { hangul: Spelling.of(hangul), hanja: Spelling.of(hanja) }
  if name.hangul is none and name.hanja is none { none } else { name }
}

pub fn Name.spellings(self) -> List<Spelling> { [@hangul, @hanja].filter_map(spelling => spelling) }

// The name as it was written, as in 영호(永浩).
pub fn Name.label(self) -> Text {
  if @hangul is some(hangul) and @hanja is some(hanja) {
    return "{hangul.written}({hanja.written})"
  }

  @spellings().map(spelling => spelling.written).join("")
}

// Whether the names are spelled alike in at least one script. They may still differ in the other.
pub fn Name.is_shared_with(self, other: Name) -> Bool {
  (@hangul is some(ours) and other.hangul is some(theirs) and ours.key == theirs.key)
    or (@hanja is some(ours) and other.hanja is some(theirs) and ours.key == theirs.key)
}

// Whether the names disagree in a script that both give.
pub fn Name.differs_from(self, other: Name) -> Bool {
  if @hanja is some(ours) and other.hanja is some(theirs) and ours.key != theirs.key { return true }

  @hangul is some(ours) and other.hangul is some(theirs) and not sound_alike(ours.key, theirs.key)
}

// Some characters are written in hangul in two ways, such as 烈 as 렬 or 열, and 龍 as 룡 or 용,
// and branches choose differently. Such spellings don't contradict each other.
fn sound_alike(first: Str, second: Str) -> Bool {
  first == second or first.char_list().map(initial_form) == second.char_list().map(initial_form)
}

// How a syllable is written at the start of a word, by the initial sound rule (두음 법칙).
pub fn initial_form(syllable: Char) -> Char {
  if syllable is not '가'..='힣' { return syllable }

  letters = unicode.nfd("{syllable}").char_list()
  has_y_sound = "ᅣᅧᅨᅭᅲᅵ".char_list().has(letters[1])
  initial: Char = match letters[0] {
    'ᄅ' | 'ᄂ' if has_y_sound => 'ᄋ'
    'ᄅ' => 'ᄂ'
    else => return syllable
  }

  // Unicode orders the syllables by their first letter, and has this many for each.
  syllables_per_initial = 588
  code = Int(syllable) + (Int(initial) - Int(letters[0])) * syllables_per_initial
  Char.of(u32(code)) else panic("every initial has every syllable")
}
