// The new edition: everything that's worked out from the association's file, the submissions and
// the editors' answers.
import ./answers { Answer, Answers }
import ./association { Association }
import ./doubts { Doubt }
import ./entries { Entry, Submission, founder_entry }
import ./generations
import ./leads { Leads }
import ./matching
import ./register { Register }
import ./set_aside
import ./syllables { Verdict }

pub data Edition {
  association: Association,
  answers: Answers,
  register: Register,           // Its entries are without the facts that were set aside.
  originals: Map<Size, Entry>,  // those entries that had any, as they were submitted
  generations: List<Int?>,      // for each person
  doubts: List<Doubt>,
}

pub fn Edition.of(
  take association: Association,
  take branches: List<Submission>,
  given: [Answer] = [],
) -> Edition {
  // Only an answer can be refused.
  claim succeeds or not given.is_empty()

  // Every entry reaches the register as it was read, with its name and its links.
  claim if succeeds {
    every submission in old branches {
      any start: Size { entries.has_at(result.all_submitted(), submission, start) }
    }
  }

  // There are no others, apart from the association's founder.
  claim if succeeds {
    result.register.groups.entries.size
      == 1 + (old branches).sum(submission => submission.entries.size)
  }

  claim if succeeds {
    result.submitted(founder_entry).name == (old association).founder.name
      and result.generation_of(founder_entry) == 1
  }

  claim if succeeds {
    every at, person in result.register.people {
      at == result.register.person_of[founder_entry]
        or generations.is_counted_rightly(
          result.register,
          person,
          result.generations,
          result.generations[at],
        )
    }
  }

  // The founder's entry comes first. The branches are sorted so that the files' order can't matter.
  branches.sort_by(submission => submission.branch[..])
  branches.insert(0, Submission.of_founder(association.founder))
  var all = entries.pool(branches)
  answers = Answers.of(all, given)
  originals = set_aside.withdraw(edit all, answers.set_aside)

  leads = Leads.new(all)
  var register = Register.of(matching.group(all, leads, answers))
  register.choose_lines(answers.lines)
  Edition {
    association,
    answers,
    originals,
    generations: generations.count(register, register.person_of[founder_entry]),
    doubts: doubts.find(register.groups, leads),
    register,
  }
}

// The entry as its branch wrote it, with any facts that were set aside.
pub fn Edition.submitted(self, entry: Size) -> read Entry {
  @originals.get(entry) else @register.entries()[entry]
}

spec fn Edition.all_submitted(self) -> [Entry] {
  range_list(0, @register.groups.entries.size)
    .map(at => @originals.get(at) else @register.groups.entries[at])
}

// The generation that was counted for this entry's person, whatever the entry itself states.
pub fn Edition.generation_of(self, entry: Size) -> Int? { @generations[@register.person_of[entry]] }

pub fn Edition.table_verdict(self, entry: Size) -> Verdict {
  // If the table is for sons, no entry of a daughter is compared, even one that leaves out her sex.
  claim every other, theirs in @register.entries() {
    if @association.table_for == :sons
        and theirs.sex == :female
        and @register.groups.are_one(entry, other) {
      result == :not_compared
    }
  }

  if @association.table_for == :sons
      and @register.groups.with_entry(entry).any(at => @register.entries()[at].sex == :female) {
    return :not_compared
  }

  generation = @generation_of(entry) else return :not_compared
  syllables.compare(@association.syllables, generation, @register.entries()[entry].name)
}
