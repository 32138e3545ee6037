// Asks whether two people are one: which pairs are asked about, which query wins, and who gets it.
import ./doubts { Doubt, Reason, ScriptDoubt }
import ./entries { Pair }
import ./groups { Groups }
import ./leads { Leads }
import ./questions { Query }
import ./register { Register }

// Where two searches find the same pair, the earlier one's query wins.
pub fn find(register: Register, leads: Leads) -> List<Query> {
  groups = register.groups
  var asker = Asker { groups }

  // They have a name and something more in common.
  asker.ask_if_one(doubts.find_near_misses(groups, leads), unless: :this_branch_was_asked)

  // They have a birth parent and a day of birth in common, but their names disagree.
  asker.ask_if_one(doubts.find_born_alike(groups), unless: :this_branch_was_asked)

  // They have a parent in common, and their names can't be compared.
  asker.ask_for_both_scripts(doubts.find_other_scripts(register))

  // Each family may have recorded only its own link to one adopted child.
  asker.ask_if_one(doubts.find_adoptions(register), unless: :any_branch_was_asked)

  // One branch may list one child in two spellings. This comes after adoptions, whose query says
  // more and goes to more branches.
  asker.ask_if_one(doubts.find_respelled(register), unless: :any_branch_was_asked)

  asker.queries
}

// Whose branches are asked, on this entry's side of a doubt. Most doubts are about two entries, but
// any branch that lists a person may know their name, or know of an adoption.
fn entries_to_ask(groups: Groups, entry: Size, reason: Reason) -> List<Size> {
  if reason is :unnamed | :born_alike | :adoption(_, _) {
    copy groups.with_entry(entry)
  } else {
    [entry]
  }
}

// Which earlier query about the same two people makes a new one a repeat.
type Repeat = this_branch_was_asked | any_branch_was_asked

type Asker {
  groups: read Groups,
  queries: List<Query> = [],
  asked_of_branch: Set<(Str, Pair)> = Set(),  // by `ask_if_one`, with pairs from `people_of`
}

// No branch is asked this twice about two people, even if it lists both, or one of them twice.
fn Asker.ask_if_one(edit self, take found: List<Doubt>, unless: Repeat) {
  if unless == :any_branch_was_asked { @drop_asked_pairs(edit found) }

  for doubt in found {
    people = people_of(@groups, doubt.first, doubt.second)
    for (ours, theirs) in [(doubt.first, doubt.second), (doubt.second, doubt.first)] {
      for entry in entries_to_ask(@groups, ours, doubt.reason) {
        if @asked_of_branch.put((@groups.entries[entry].branch, people)) {
          @queries.push(Query { entry, question: :same_person(theirs, doubt.reason) })
        }
      }
    }
  }
}

// Queries about scripts can name millions of pairs, so only those in doubt are put in a set.
fn Asker.drop_asked_pairs(self, edit found: List<Doubt>) {
  var unasked = Set.of(found.map(doubt => people_of(@groups, doubt.first, doubt.second)))
  for query in @queries {
    others: List<Size> = match query.question {
      :same_person(other, _) => [other]
      :other_script(siblings) => siblings
      else => []
    }

    for other in others {
      _ = unasked.swap_remove(people_of(@groups, query.entry, other))
    }
  }

  found.retain(doubt => unasked.has(people_of(@groups, doubt.first, doubt.second)))
}

// This asks for a spelling, so it's never a repeat. It goes only to the entry that lacks one.
fn Asker.ask_for_both_scripts(edit self, take found: List<ScriptDoubt>) {
  for doubt in take found {
    @queries.push(Query { entry: doubt.entry, question: :other_script(doubt.siblings) })
  }
}

// The leaders of two entries' people, whichever way round the entries are given.
fn people_of(groups: Groups, first: Size, second: Size) -> Pair {
  ours = groups.leaders[first]
  theirs = groups.leaders[second]
  (min(ours, theirs), max(ours, theirs))
}
