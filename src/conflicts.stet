// The ways that two entries can contradict each other. A fact that either leaves out contradicts
// nothing. Nor does a stated generation, which is checked after the merge.
import ./dates { Date }
import ./entries { Entry, Kind }
import ./names

pub type Conflict = names | sex | birth_dates | death_dates | death_before_birth | parents(Kind)

pub spec fn is_true_of(all: [Entry], first: Entry, second: Entry, conflict: Conflict) -> Bool {
  match conflict {
    :names => names.differ(first.name, second.name)
    :sex => first.sex is not none and second.sex is not none and first.sex != second.sex
    :birth_dates =>
      first.born is some(ours) and second.born is some(theirs) and dates.differ(ours, theirs)
    :death_dates =>
      first.died is some(ours) and second.died is some(theirs) and dates.differ(ours, theirs)
    :death_before_birth => is_earlier_life(first, second) or is_earlier_life(second, first)
    :parents(kind) => any ours in first.parents {
      any theirs in second.parents {
        ours.kind == kind
          and theirs.kind == kind
          and ours.parent < all.size
          and theirs.parent < all.size
          and names.differ(all[ours.parent].name, all[theirs.parent].name)
      }
    }
  }
}

spec fn is_earlier_life(first: Entry, second: Entry) -> Bool {
  first.died is some(died) and second.born is some(born) and dates.is_earlier(died, born)
}

pub spec fn contradict(all: [Entry], first: Entry, second: Entry) -> Bool {
  opaque
  any conflict: Conflict { is_true_of(all, first, second, conflict) }
}

pub proof fn death_before_birth_contradicts(all: [Entry]) {
  claim every first in all {
    every second in all {
      if is_earlier_life(first, second) { contradict(all, first, second) }
    }
  }

  prove every first in all {
    every second in all {
      if is_earlier_life(first, second) { contradict(all, first, second) }
    }
  } by {
    prove is_true_of(all, first, second, :death_before_birth)
  }
}

pub fn between(all: [Entry], first: Entry, second: Entry) -> Conflict? {
  // No contradiction is missed, and none is made up.
  claim if result is some(conflict) {
    is_true_of(all, first, second, conflict)
  } else {
    not contradict(all, first, second) and not contradict(all, second, first)
  }

  if first.name.differs_from(second.name) { return :names }
  if first.sex is some(ours) and second.sex is some(theirs) and ours != theirs { return :sex }
  if dates_contradict(first.born, second.born) { return :birth_dates }
  if dates_contradict(first.died, second.died) { return :death_dates }
  if is_before(first.died, second.born) or is_before(second.died, first.born) {
    return :death_before_birth
  }

  // A birth parent is never compared with an adoptive one.
  for ours in first.parents {
    for theirs in second.parents {
      if ours.kind == theirs.kind and all[ours.parent].name.differs_from(all[theirs.parent].name) {
        return :parents(ours.kind)
      }
    }
  }

  none
}

fn dates_contradict(first: Date?, second: Date?) -> Bool {
  first is some(ours) and second is some(theirs) and ours.contradicts(theirs)
}

fn is_before(first: Date?, second: Date?) -> Bool {
  first is some(ours) and second is some(theirs) and ours.is_surely_before(theirs)
}
