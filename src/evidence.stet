// What it takes for two entries to be one person. groups.stet is proved against these definitions.
import ./dates { Date }
import ./entries { Entry, Link, Pair, founder_entry }

// What two entries have in common, apart from a name.
pub type Evidence =
  | answer  // An editor says that they're one person, and then they need no name in common.
  | founder
  | birth_date
  | death_date
  | years
  | parent
  | child(Pair)  // the two entries for that child

pub data Match { first: Size, second: Size, evidence: Evidence }

spec fn share_a_name(first: Entry, second: Entry) -> Bool {
  (first.name.hangul is not none and first.name.hangul?.key == second.name.hangul?.key)
    or (first.name.hanja is not none and first.name.hanja?.key == second.name.hanja?.key)
}

spec fn share_a_real_name(first: Entry, second: Entry) -> Bool {
  (first.name.hangul is some(ours)
      and not ours.is_stand_in()
      and second.name.hangul?.key == ours.key)
    or (first.name.hanja is some(ours)
      and not ours.is_stand_in()
      and second.name.hanja?.key == ours.key)
}

spec fn same_day(first: Date?, second: Date?) -> Bool {
  first is some(ours)
    and second is some(theirs)
    and ours.month is not none
    and ours.day is not none
    and ours.calendar == theirs.calendar
    and ours.year == theirs.year
    and ours.month == theirs.month
    and ours.day == theirs.day
}

spec fn same_year(first: Date?, second: Date?) -> Bool {
  first is not none and first?.year == second?.year
}

// Whether these merges, and nothing else, make the two entries one person.
pub spec fn are_joined(merges: [Match], first: Int, second: Int) -> Bool {
  last = merges.last() else return first == second
  earlier = merges[..merges.size - 1]
  are_joined(earlier, first, second)
    or (are_joined(earlier, first, last.first) and are_joined(earlier, second, last.second))
    or (are_joined(earlier, first, last.second) and are_joined(earlier, second, last.first))
}

// The merges that the editors asked for.
pub spec fn answered(merges: [Match]) -> [Match] {
  merges.filter(merge => merge.evidence == :answer)
}

pub proof fn joins_go_both_ways(merges: [Match]) {
  claim every entry: Size { are_joined(merges, entry, entry) }
  claim every first: Size {
    every second: Size {
      are_joined(merges, first, second) == are_joined(merges, second, first)
    }
  }

  if not merges.is_empty() { joins_go_both_ways(merges[..merges.size - 1]) }
}

spec fn are_merged(merges: [Match], first: Size, second: Size) -> Bool {
  first != second and are_joined(merges, first, second)
}

// Whether the two entries share a name or an answer, and the evidence is true once the `earlier`
// merges are made. `same` has the pairs that the editors say are one person.
pub spec fn is_justified(all: [Entry], same: Set<Pair>, earlier: [Match], proposal: Match) -> Bool {
  opaque

  proposal.first < all.size
    and proposal.second < all.size
    and (proposal.evidence == :answer or share_a_name(all[proposal.first], all[proposal.second]))
    and is_true_of(all, same, earlier, proposal)
}

// What README.md says that two entries need besides a name.
spec fn is_true_of(all: [Entry], same: Set<Pair>, earlier: [Match], proposal: Match) -> Bool {
  first = all[proposal.first]
  second = all[proposal.second]
  match proposal.evidence {
    // These merges come first.
    :answer => same.has((proposal.first, proposal.second))
      and (earlier.is_empty() or earlier[earlier.size - 1].evidence == :answer)
    // The number alone isn't enough, since a branch may count from its own first ancestor.
    :founder => first.stated_generation == 1
      and second.stated_generation == 1
      and (are_joined(earlier, proposal.first, founder_entry)
        or are_joined(earlier, proposal.second, founder_entry))
    :birth_date => same_day(first.born, second.born)
    :death_date => same_day(first.died, second.died)
    :years => same_year(first.born, second.born) and same_year(first.died, second.died)
    // It takes an answer's link for two branches to give the very same entry.
    :parent => share_a_real_name(first, second) and any ours in first.parents {
      any theirs in second.parents {
        ours.kind == theirs.kind
          and (are_merged(earlier, ours.parent, theirs.parent)
            or (ours.parent == theirs.parent and first.branch != second.branch))
      }
    }
    :child((our_child, their_child)) => our_child < all.size
      and their_child < all.size
      and are_merged(earlier, our_child, their_child)
      and any ours in all[our_child].parents {
        ours.parent == proposal.first
          and all[their_child].parents.has(Link { kind: ours.kind, parent: proposal.second })
      }
  }
}
