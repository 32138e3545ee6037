// What it takes for two entries to be one person. groups.stet is proved against these definitions.
import ./dates { Date }
import ./entries { Entry, Link }

// What two entries have in common, apart from a name.
pub type Evidence =
  | founder
  | birth_date
  | death_date
  | years
  | parent
  | child(Size, Size)  // the two entries for that child

pub data Match { first: Size, second: Size, evidence: Evidence }

pub spec fn share_a_name(first: Entry, second: Entry) -> Bool {
  (first.name.hangul is not none and first.name.hangul?.key == second.name.hangul?.key)
    or (first.name.hanja is not none and first.name.hanja?.key == second.name.hanja?.key)
}

spec fn same_day(first: Date?, second: Date?) -> Bool {
  first is some(ours)
    and second is some(theirs)
    and ours.day is not none
    and ours.calendar == theirs.calendar
    and ours.year == theirs.year
    and ours.month == theirs.month
    and ours.day == theirs.day
}

spec fn same_year(first: Date?, second: Date?) -> Bool {
  first is not none and first?.year == second?.year
}

spec fn are_merged(leaders: [Size], first: Size, second: Size) -> Bool {
  first != second
    and first < leaders.size
    and second < leaders.size
    and leaders[first] == leaders[second]
}

// What README.md says that two entries need besides a name.
pub spec fn is_true_of(all: [Entry], leaders: [Size], proposal: Match) -> Bool {
  first = all[proposal.first]
  second = all[proposal.second]
  match proposal.evidence {
    :founder => first.stated_generation == 1 and second.stated_generation == 1
    :birth_date => same_day(first.born, second.born)
    :death_date => same_day(first.died, second.died)
    :years => same_year(first.born, second.born) and same_year(first.died, second.died)
    :parent => any ours in first.parents {
      any theirs in second.parents {
        ours.kind == theirs.kind and are_merged(leaders, ours.parent, theirs.parent)
      }
    }
    :child(our_child, their_child) => are_merged(leaders, our_child, their_child)
      and any ours in all[our_child].parents {
        ours.parent == proposal.first
          and all[their_child].parents.has(Link { kind: ours.kind, parent: proposal.second })
      }
  }
}
