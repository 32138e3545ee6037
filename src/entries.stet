// What the branches say. An entry is one branch's record of one person, and several entries may
// turn out to be the same person.
import ./dates { Date }
import ./names { Name }

pub type Kind = birth | adoptive
pub type Sex = male | female
pub type Generation = Int where it >= 1

// `parent` is a position in the list that holds the child.
pub data Link { kind: Kind, parent: Size }

pub data Entry {
  branch: Text,
  id: Text,
  name: Name,
  sex: Sex? = none,
  born: Date? = none,
  died: Date? = none,
  stated_generation: Generation? = none,
  declared_line: Kind? = none,
  parents: List<Link> = [],
  notes: List<Text> = [],
}

// The years of birth and death, if both are known.
pub fn Entry.years(self) -> (i32, i32)? { ((try @born).year, (try @died).year) }

pub data Submission { branch: Text, editor: Text?, entries: List<Entry> }

// Puts everyone's entries in one list, and points their links into that list.
pub fn pool(submissions: [Submission]) -> List<Entry> {
  var pooled = List<Entry>()
  for submission in submissions {
    start = pooled.size
    for entry in submission.entries {
      parents = entry.parents.map(link => Link { ..link, parent: start + link.parent })
      pooled.push(Entry { ..entry, parents })
    }
  }

  pooled
}
