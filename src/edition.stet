// The new edition: everything that's worked out from the association's file, the submissions and
// the editors' answers.
import ./answers { Answer, Answers }
import ./association { Association }
import ./entries { Entry, Kind, Submission, founder_entry }
import ./generations
import ./leads { Leads }
import ./links
import ./matching
import ./pair_queries
import ./questions { Query }
import ./register { Register }
import ./set_aside
import ./syllables { Verdict }

pub data Edition {
  association: Association,
  answers: Answers,
  register: Register,  // Its entries have the answers' links, and nothing that's set aside.
  originals: Map<Size, Entry>,  // those entries that an answer amends, as they were submitted
  generations: List<Int?>,  // for each person
  pair_queries: List<Query>,  // every query about whether two people are one
}

pub fn Edition.of(
  take association: Association,
  take branches: List<Submission>,
  given: [Answer] = [],
) -> Edition {
  // Only an answer can be refused.
  claim succeeds or not given.is_empty()

  // Every entry reaches the register as it was read, with its name and its links.
  claim if succeeds {
    every submission in old branches {
      any start: Size { entries.has_at(result.all_submitted(), submission, start) }
    }
  }

  // There are no others, apart from the association's founder.
  claim if succeeds {
    result.register.groups.entries.size
      == 1 + (old branches).sum(submission => submission.entries.size)
  }

  claim if succeeds {
    result.submitted(founder_entry).name == (old association).founder.name
      and result.generation_of(founder_entry) == 1
  }

  claim if succeeds {
    every at, person in result.register.people {
      at == result.register.person_of[founder_entry]
        or generations.is_counted_rightly(
          result.register,
          person,
          result.generations,
          result.generations[at],
        )
    }
  }

  // What's matched, shown and asked about is each entry, less just what was set aside, and with
  // just the links that the answers add.
  claim if succeeds {
    every at, entry in result.register.groups.entries {
      set_aside.is_remainder(
        Entry { ..entry, parents: result.submitted(at).parents },
        result.submitted(at),
        at,
        result.answers.set_aside,
      )
        and links.are_completed(
          entry.parents,
          result.submitted(at).parents,
          at,
          result.answers.links,
        )
    }
  }

  // Each link that an answer gives is in the register, as that kind, and is the entry's only one.
  claim if succeeds {
    every (entry, link) in result.answers.links {
      result.register.has_link(entry, link)
        and links.is_only_one(result.register.groups.entries[entry].parents, link)
    }
  }

  // Every other link was submitted by a branch.
  claim if succeeds {
    every person in result.register.people {
      every link in person.parents {
        any entry in person.entries {
          any own in result.register.groups.entries[entry].parents {
            own.kind == link.kind
              and result.register.person_of.get(own.parent) == link.parent
              and (result.submitted(entry).parents.has(own)
                or result.answers.links.has((entry, own)))
          }
        }
      }
    }
  }

  // Only an answer links one branch's entry to another's.
  claim if succeeds {
    every at, entry in result.register.groups.entries {
      every link in entry.parents {
        result.register.groups.entries[link.parent].branch == entry.branch
          or result.answers.links.has((at, link))
      }
    }
  }

  // No answer is overruled, and the merges know of no others.
  claim if succeeds {
    result.register.groups.same == result.answers.same
      and every (first, second) in result.answers.same {
        result.register.person_of[first] == result.register.person_of[second]
      }
  }

  claim if succeeds {
    every (first, second) in result.answers.different {
      result.register.person_of[first] != result.register.person_of[second]
    }
  }

  claim if succeeds {
    every (entry, line) in result.answers.lines { result.is_counted_along(entry, line) }
  }

  // Nobody's line is chosen without an answer.
  claim if succeeds {
    every at, person in result.register.people {
      person.chosen_line is none or any (entry, line) in result.answers.lines {
        result.register.person_of.get(entry) == at and person.chosen_line == line
      }
    }
  }

  // The founder's entry comes first. The branches are sorted so that the files' order can't matter.
  branches.sort_by(submission => submission.branch[..])
  branches.insert(0, Submission.of_founder(association.founder))
  var all = entries.pool(branches)
  answers = Answers.of(all, given)
  spec pooled = all
  originals = copy_originals(all, answers)
  set_aside.withdraw(edit all, answers.set_aside)
  links.add(edit all, answers.links)

  leads = Leads.new(all)
  var register = Register.of(matching.group(all, leads, answers))
  register.choose_lines(answers.lines)
  edition = Edition {
    association,
    answers,
    originals,
    generations: generations.count(register, register.person_of[founder_entry]),
    pair_queries: pair_queries.find(register, leads),
    register,
  }

  prove edition.all_submitted() == pooled
  edition
}

// The entries that have a fact set aside or a link given, by their positions.
fn copy_originals(all: [Entry], answers: Answers) -> Map<Size, Entry> {
  claim every at, original in result { all.get(at) == original }
  claim every answer in answers.set_aside { result.has(answer.entry) }
  claim every (entry, _) in answers.links { result.has(entry) }

  var originals = Map<Size, Entry>()
  for answer in answers.set_aside { originals[answer.entry] = all[answer.entry] }
  for (entry, _) in answers.links { originals[entry] = all[entry] }
  originals
}

// The entry as its branch wrote it, with any facts that were set aside, and only its own links.
pub fn Edition.submitted(self, entry: Size) -> read Entry {
  claim if entry < @register.groups.entries.size { result == @all_submitted()[entry] }

  @originals.get(entry) else @register.entries()[entry]
}

spec fn Edition.all_submitted(self) -> [Entry] {
  range_list(0, @register.groups.entries.size)
    .map(at => @originals.get(at) else @register.groups.entries[at])
}

// Whether this is the chosen line of the entry's person, they have a parent on it, and any number
// that they have comes next after that of each such parent. The founder is 1 on either line.
spec fn Edition.is_counted_along(self, entry: Size, line: Kind) -> Bool {
  at = @register.person_of.get(entry) else return false
  person = @register.people[at]
  person.chosen_line == line
    and (any link in person.parents { link.kind == line })
    and every link in person.parents {
      if link.kind == line
          and at != @register.person_of[founder_entry]
          and @generations.get(at) is some(some(generation)) {
        @generations.get(link.parent) is some(some(above)) and generation == above + 1
      }
    }
}

// The generation that was counted for this entry's person, whatever the entry itself states.
pub fn Edition.generation_of(self, entry: Size) -> Int? { @generations[@register.person_of[entry]] }

pub fn Edition.table_verdict(self, entry: Size) -> Verdict {
  // If the table is for sons, no entry of a daughter is compared, even one that leaves out her sex.
  claim every other, theirs in @register.entries() {
    if @association.table_for == :sons
        and theirs.sex == :female
        and @register.groups.are_one(entry, other) {
      result == :not_compared
    }
  }

  if @association.table_for == :sons
      and @register.groups.with_entry(entry).any(at => @register.entries()[at].sex == :female) {
    return :not_compared
  }

  generation = @generation_of(entry) else return :not_compared
  syllables.compare(@association.syllables, generation, @register.entries()[entry].name)
}
