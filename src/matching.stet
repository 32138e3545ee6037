// Searches for entries to merge. Each merge is evidence about that person's parents and children,
// so matches spread up and down the tree in rounds.
import ./entries { Entry }
import ./evidence { Match }
import ./groups { Groups }
import ./leads { Leads }
import ./loops

pub fn group(take all: List<Entry>, leads: Leads) -> Groups {
  proved require loops.is_loop_free(all)

  claim result.entries == old all

  everyone = List.filled_by(all.size, at => Size(at))
  founders = everyone.filter(at => all[at].stated_generation == 1)
  var groups = Groups.new(all)

  // Working down from the founder is quickest, since two lines then meet at the parent.
  _ = spread(edit groups, leads, founders)

  // A merge can rule out someone's rival elsewhere, so stop only after a quiet look at everyone.
  while spread(edit groups, leads, everyone) {}

  groups
}

// Returns whether anyone was merged.
fn spread(edit groups: Groups, leads: Leads, start: [Size]) -> Bool {
  before = groups.merges.size
  var waiting = copy start
  while not waiting.is_empty() { waiting = merge_round(edit groups, leads, waiting) }

  groups.merges.size > before
}

// Merges these entries' clear matches, and returns the entries that may have new ones as a result.
fn merge_round(edit groups: Groups, leads: Leads, waiting: [Size]) -> List<Size> {
  var merged = List<Size>()
  for leader in leaders_of(groups, waiting) {
    // Someone who has been merged in this round was looked at as part of their new group.
    if groups.leaders[leader] != leader { continue }

    // Each merge can bring in a rival for the next, so they're chosen one at a time.
    while clear_match(groups, leads, groups.leaders[leader]) is some(chosen) {
      if not groups.merge(chosen) { panic("a clear match meets every rule for a merge") }
      merged.push(leader)
    }
  }

  var affected = List<Size>()
  for leader in leaders_of(groups, merged) {
    for member in groups.members[leader] { affected.extend(leads.relatives(groups, member)) }
  }

  affected
}

fn leaders_of(groups: Groups, entries: [Size]) -> Set<Size> {
  Set.of(entries.map(at => groups.leaders[at]))
}

// A match is clear unless one side also matches a rival, who can't be the same as the other side.
fn clear_match(groups: Groups, leads: Leads, leader: Size) -> Match? {
  ours = candidates(groups, leads, leader)
  ours.first_where(candidate => {
    other = groups.leaders[candidate.second]
    not has_rival(groups, ours, other)
      and not has_rival(groups, candidates(groups, leads, other), leader)
  })
}

// One match for each person who has evidence of being this one, and could be.
fn candidates(groups: Groups, leads: Leads, leader: Size) -> List<Match> {
  var seen = Set<Size>()
  leads.for_person(groups, leader).filter(lead => {
    groups.is_supported(lead)
      and seen.add(groups.leaders[lead.second])
      and groups.could_merge(lead.first, lead.second)
  })
}

fn has_rival(groups: Groups, matches: [Match], chosen: Size) -> Bool {
  matches.any(
    other => not groups.are_one(other.second, chosen)
      and not groups.could_merge(other.second, chosen)
  )
}
