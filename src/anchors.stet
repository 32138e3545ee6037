// States "a shared name alone never merges two people" without the rules for evidence, so that a
// loophole in those, such as relatives who vouch for each other, would fail its proof.
import ./entries { Entry, Pair, founder_entry }
import ./evidence { Match, are_joined }

// Nobody in a family is merged unless one of them is the association's founder, or was merged by an
// answer, or with a sibling whom an answer's link gave them, or is an anchor that has been merged
// with another.
pub spec fn names_merge_nobody(all: [Entry], merges: [Match]) -> Bool {
  opaque

  every family: List<Size> {
    if is_whole_family(all, family)
        and not has_founder(merges, family)
        and not is_anchored(all, merges, family) {
      are_alone(merges, family)
    }
  }
}

// One year isn't enough, since cousins share a syllable and often a year.
spec fn is_anchor(entry: Entry) -> Bool {
  entry.born?.day is not none
    or entry.died?.day is not none
    or (entry.born is not none and entry.died is not none)
}

// Whether these entries include all of their own parents and children.
spec fn is_whole_family(all: [Entry], family: [Size]) -> Bool {
  every child, entry in all {
    every link in entry.parents { family.has(child) == family.has(link.parent) }
  }
}

spec fn has_founder(merges: [Match], family: [Size]) -> Bool {
  any member in family { are_joined(merges, member, founder_entry) }
}

spec fn is_anchored(all: [Entry], merges: [Match], family: [Size]) -> Bool {
  any merge in merges {
    (family.has(merge.first) or family.has(merge.second))
      and all.get(merge.first) is some(first)
      and all.get(merge.second) is some(second)
      and (merge.evidence == :answer
        or are_linked_siblings(first, second)
        or (is_anchor(first) and is_anchor(second)))
  }
}

// Only an answer links an entry to another branch's.
spec fn are_linked_siblings(first: Entry, second: Entry) -> Bool {
  first.branch != second.branch and any link in first.parents { second.parents.has(link) }
}

spec fn are_alone(merges: [Match], family: [Size]) -> Bool {
  every first: Size {
    every second: Size {
      if first != second and are_joined(merges, first, second) {
        not family.has(first) and not family.has(second)
      }
    }
  }
}

pub proof fn evidence_needs_an_anchor(all: [Entry], same: Set<Pair>, merges: [Match], next: Match) {
  require names_merge_nobody(all, merges), evidence.is_justified(all, same, merges, next)

  claim names_merge_nobody(all, merges + [next])

  evidence.joins_go_both_ways(merges)
}

// Whether all that's known of this entry could as well be said of a brother or a sister: it has no
// real name, no telling dates and no children, and isn't numbered as the founder.
pub spec fn is_anonymous(all: [Entry], at: Size) -> Bool {
  opaque

  at < all.size
    and (all[at].name.hangul?.is_stand_in() else true)
    and (all[at].name.hanja?.is_stand_in() else true)
    and not is_anchor(all[at])
    and all[at].stated_generation != 1
    and every entry in all {
      every link in entry.parents { link.parent != at }
    }
}

pub proof fn evidence_is_never_anonymous(
  all: [Entry],
  same: Set<Pair>,
  merges: [Match],
  next: Match,
) {
  require evidence.is_justified(all, same, merges, next)

  claim if next.evidence == :answer {
    same.has((next.first, next.second))
  } else {
    not is_anonymous(all, next.first) and not is_anonymous(all, next.second)
  }
}
