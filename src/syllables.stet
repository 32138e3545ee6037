// Compares names with the table of syllables that each generation shares (항렬자).
import ./entries { Generation }
import ./names { Name, Spelling }

// Where the syllable stands in the given name.
pub type Position = first | last

// A generation may have several, any one of which will do.
pub data Syllable { generation: Generation, position: Position, name: Name }

// A name is `not_compared` if the table has nothing for that generation in the name's script. A
// word that stands in for a name counts as no spelling.
pub type Verdict = follows | departs | not_compared

pub fn compare(table: [Syllable], generation: Int, name: Name) -> Verdict {
  verdicts = table
    .filter(syllable => syllable.generation == generation)
    .map(syllable => syllable.compare(name))
  if verdicts.has(:follows) { return :follows }

  // A name can't be said to depart while it might follow a syllable in the other script.
  if verdicts.is_empty() or verdicts.has(:not_compared) { :not_compared } else { :departs }
}

pub fn Syllable.compare(self, name: Name) -> Verdict {
  var verdict = Verdict.not_compared
  for (ours, theirs) in [(@name.hangul, name.hangul), (@name.hanja, name.hanja)] {
    if ours is some(expected) and theirs is some(given) and not given.is_stand_in() {
      if @sound_in(given) != @sound_in(expected) { return :departs }

      verdict = :follows
    }
  }

  verdict
}

fn Syllable.sound_in(self, spelling: Spelling) -> Char {
  characters = spelling.key.char_list()
  names.initial_form(match @position {
    :first => characters[0]
    :last => characters[characters.size - 1]
  })
}
