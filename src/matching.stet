// Searches for entries to merge. Each merge is evidence about that person's parents and children,
// so matches spread up and down the tree in rounds.
import ./entries { Entry }
import ./groups { Groups, Match }
import ./leads { Leads }

pub fn group(take all: List<Entry>, leads: Leads) -> Groups {
  everyone = List.filled_by(all.size, at => Size(at))
  var groups = Groups.new(all)

  // A merge can also rule out someone's rival elsewhere, so stop only after a quiet look at
  // everyone.
  loop {
    var affected = merge_round(edit groups, leads, everyone)
    if affected.is_empty() { return groups }

    while not affected.is_empty() { affected = merge_round(edit groups, leads, affected) }
  }
}

// Merges these entries' clear matches, and returns the entries that may have new ones as a result.
// All are chosen before any is merged, so that an entry can't win by coming before its rival.
fn merge_round(edit groups: Groups, leads: Leads, waiting: [Size]) -> List<Size> {
  var affected = List<Size>()
  for chosen in clear_matches(groups, leads, waiting) {
    if not groups.merge(chosen) { continue }

    for member in groups.with_entry(chosen.first) {
      affected.extend(leads.relatives(groups, member))
    }
  }

  affected
}

// A match is clear unless one side also matches a rival, who can't be the same as the other side.
fn clear_matches(groups: Groups, leads: Leads, waiting: [Size]) -> List<Match> {
  var clear = List<Match>(), known = Map<Size, List<Match>>()
  for leader in Set.of(waiting.map(at => groups.leaders[at])) {
    ours = copy known.get_or_insert_by(leader, () => candidates(groups, leads, leader))
    for candidate in ours {
      other = groups.leaders[candidate.second]
      theirs = known.get_or_insert_by(other, () => candidates(groups, leads, other))
      if not has_rival(groups, ours, other) and not has_rival(groups, theirs, leader) {
        clear.push(candidate)
      }
    }
  }

  clear
}

// One match for each person who has evidence of being this one, and doesn't contradict them.
fn candidates(groups: Groups, leads: Leads, leader: Size) -> List<Match> {
  var seen = Set<Size>()
  leads.for_person(groups, leader).filter(lead => {
    groups.is_supported(lead)
      and seen.add(groups.leaders[lead.second])
      and groups.could_merge(lead.first, lead.second)
  })
}

fn has_rival(groups: Groups, matches: [Match], chosen: Size) -> Bool {
  matches.any(
    other => not groups.are_one(other.second, chosen)
      and not groups.could_merge(other.second, chosen)
  )
}
