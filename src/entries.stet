// What the branches say. An entry is one branch's record of one person, and several entries may
// turn out to be the same person.
import ./dates { Date }
import ./loops
import ./names { Name }

pub type Kind = birth | adoptive
pub type Sex = male | female
pub type Generation = Int where it >= 1

// `parent` is a position in the list that holds the child.
pub data Link { kind: Kind, parent: Size }

// The positions of two entries.
pub type Pair = (Size, Size)

pub data Entry {
  branch: Text,
  id: Text,
  name: Name,
  sex: Sex? = none,
  born: Date? = none,
  died: Date? = none,
  stated_generation: Generation? = none,
  declared_line: Kind? = none,
  parents: List<Link> = [],
  notes: List<Text> = [],
}

// Among the pooled entries, the association's own entry for the founder comes first.
pub const founder_entry: Size = 0

// How the register and the answers name an entry. A branch's name has no slash, so it's unique.
pub fn Entry.full_id(self) -> Text { "{@branch}/{@id}" }

// The years of birth and death, if both are known.
pub fn Entry.years(self) -> (i32, i32)? { ((try @born).year, (try @died).year) }

// An entry gives at most one parent of each kind.
pub fn Entry.parent(self, kind: Kind) -> Size? {
  @parents.first_where(link => link.kind == kind)?.parent
}

pub type Submission {
  pub readonly branch: Text,
  pub readonly editor: Text?,
  pub readonly entries: List<Entry>,
}
  claim loops.is_loop_free(@entries)
  claim every entry in @entries { entry.branch == @branch }

// Fails if there's a loop. Breaking it would mean choosing a link to drop, which only the branch
// can do.
pub fn Submission.new(branch: Str, editor: Str?, take people: List<Entry>) -> Submission {
  require every entry in people { entry.branch == branch }

  claim if succeeds { result.entries == old people }

  loops.refuse(people)
  Submission { branch, editor, entries: people }
}

pub fn Submission.of_founder(founder: Entry) -> Submission {
  require founder.parents.is_empty()

  claim result.entries == [founder]

  proof loops.none_without_links([founder])
  Submission { branch: founder.branch, editor: none, entries: [founder] }
}

// Whether `all` has the submission's entries from `start` on, with nothing changed but the links'
// positions.
pub spec fn has_at(all: [Entry], submission: Submission, start: Int) -> Bool {
  0 <= start
    and start + submission.entries.size <= all.size
    and every at, entry in submission.entries {
      all[start + at] == Entry { ..entry, parents: all[start + at].parents }
        and all[start + at].parents.size == entry.parents.size
        and every which, link in entry.parents {
          all[start + at].parents[which].kind == link.kind
            and all[start + at].parents[which].parent == start + link.parent
        }
    }
}

spec fn entry_count(submissions: [Submission]) -> Int {
  submissions.sum(submission => submission.entries.size)
}

// Puts everyone's entries in one list, and points their links into that list.
pub fn pool(submissions: [Submission]) -> List<Entry> {
  claim result.size == entry_count(submissions)
  claim every at, submission in submissions {
    has_at(result, submission, entry_count(submissions[..at]))
  }

  claim loops.is_loop_free(result)
  claim every entry in result {
    every link in entry.parents {
      link.parent < result.size and result[link.parent].branch == entry.branch
    }
  }

  var pooled = List<Entry>()
  for submission in submissions {
    spec before = pooled
    start = pooled.size
    pooled.append(submission.entries.map(entry => {
      Entry {
        ..entry,
        parents: entry.parents.map(link => Link { ..link, parent: start + link.parent }),
      }
    }))

    proof loops.none_after_appending(before, submission, pooled)
  }

  pooled
}
