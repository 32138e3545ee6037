// The ways that two entries can contradict each other. A fact that either leaves out contradicts
// nothing. Nor does a stated generation, which is checked after the merge.
import ./dates { Date }
import ./entries { Entry, Kind }

pub type Conflict = names | sex | birth_dates | death_dates | parents(Kind)

pub fn between(all: [Entry], first: Entry, second: Entry) -> Conflict? {
  if first.name.differs_from(second.name) { return :names }
  if first.sex is some(ours) and second.sex is some(theirs) and ours != theirs { return :sex }
  if dates_contradict(first.born, second.born) { return :birth_dates }
  if dates_contradict(first.died, second.died) { return :death_dates }

  // A birth parent is never compared with an adoptive one.
  for ours in first.parents {
    for theirs in second.parents {
      if ours.kind == theirs.kind and all[ours.parent].name.differs_from(all[theirs.parent].name) {
        return :parents(ours.kind)
      }
    }
  }

  none
}

fn dates_contradict(first: Date?, second: Date?) -> Bool {
  first is some(ours) and second is some(theirs) and ours.contradicts(theirs)
}
