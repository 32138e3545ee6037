// Searches for entries to merge. Each merge is evidence about that person's parents and children,
// so matches spread up and down the tree in rounds.
import graph
import ./answers { Answers }
import ./entries { Entry, Link, founder_entry }
import ./evidence { Match }
import ./groups { Groups }
import ./joins
import ./leads { Leads }
import ./loops

// Fails if the `same` answers can't all be followed, or leave someone without a name.
pub fn group(take all: List<Entry>, leads: Leads, answers: Answers = Answers {}) -> Groups {
  proved require loops.is_loop_free(all)

  claim succeeds or not answers.same.is_empty() or not answers.set_aside.is_empty()
  claim if succeeds {
    result.entries == old all
      and result.same == answers.same
      and result.different == answers.different
      and result.has_merged_same()
  }

  everyone = List.filled_by(all.size, at => Size(at))

  // A branch may number its own first ancestor 1. If he's linked to another branch, the search gets
  // to him through his parent, whose merges may bring a rival to light.
  founders = everyone.filter(
    at => all[at].stated_generation == 1
      and all[at].parents.all(link => all[link.parent].branch == all[at].branch)
  )
  above_links = above_links_between_branches(all, answers.links)
  var groups = Groups.new(all, answers.same, answers.different)
  joins.merge_same(edit groups, answers.links)
  joins.check_named(groups, answers.set_aside)

  // Working down from the founder is quickest, since two lines then meet at the parent. The search
  // goes on through each person whom the answers merged, as if it had just merged them itself,
  // and through those above a link, whom only one branch may list.
  var unvisited = leaders_of(groups, groups.merges.map(merge => merge.first) + above_links)
  _ = spread(edit groups, leads, edit unvisited, founders)

  // A merge can rule out someone's rival elsewhere, so stop only after a quiet look at everyone.
  while spread(edit groups, leads, edit unvisited, everyone) {}

  groups
}

// The entries that answers give as the parent of another branch's entry, and their ancestors.
fn above_links_between_branches(all: [Entry], links: [(Size, Link)]) -> List<Size> {
  parents = links
    .filter(((entry, link)) => all[entry].branch != all[link.parent].branch)
    .map(((_, link)) => link.parent)
  graph.reachable(parents, at => all[at].parents.map(link => link.parent)).keys()
}

// Returns whether anyone was merged.
fn spread(edit groups: Groups, leads: Leads, edit unvisited: Set<Size>, start: [Size]) -> Bool {
  before = groups.merges.size
  var waiting = copy start
  while not waiting.is_empty() {
    waiting = merge_round(edit groups, leads, edit unvisited, waiting)
  }

  groups.merges.size > before
}

// Merges these entries' clear matches, and returns the entries that may have new ones as a result.
fn merge_round(
  edit groups: Groups,
  leads: Leads,
  edit unvisited: Set<Size>,
  waiting: [Size],
) -> List<Size> {
  var merged = List<Size>()
  for leader in leaders_of(groups, waiting) {
    // Someone who has been merged in this round was looked at as part of their new group.
    if groups.leaders[leader] != leader { continue }

    was_answered = unvisited.swap_remove(leader)
    if merge_clear_matches(edit groups, leads, leader) or was_answered { merged.push(leader) }
  }

  var affected = copy merged
  for leader in leaders_of(groups, merged) {
    for member in groups.members[leader] { affected.extend(leads.relatives(groups, member)) }
  }

  affected
}

fn leaders_of(groups: Groups, entries: [Size]) -> Set<Size> {
  Set.of(entries.map(at => groups.leaders[at]))
}

// Tries each of this person's matches once, and returns whether any was merged. A match is clear
// unless one side also matches a rival, who can't be the same as the other side.
fn merge_clear_matches(edit groups: Groups, leads: Leads, entry: Size) -> Bool {
  before = groups.merges.size
  var ours = matches_of(groups, leads, entry)
  for proposal in copy ours {
    if not groups.could_merge(entry, proposal.second) { continue }

    theirs = matches_of(groups, leads, proposal.second)
    if has_rival(groups, theirs, entry) or has_rival(groups, ours, proposal.second) { continue }
    if not groups.merge(proposal) { panic("a clear match meets every rule for a merge") }

    // The merge may have brought in a rival for the next. Only the founder can gain a match that
    // neither side had.
    ours = if groups.are_one(entry, founder_entry) {
      matches_of(groups, leads, entry)
    } else {
      one_per_person(groups, ours + theirs)
    }
  }

  groups.merges.size > before
}

// A match with each person who has evidence of being this one.
fn matches_of(groups: Groups, leads: Leads, entry: Size) -> List<Match> {
  found = leads.for_person(groups, groups.leaders[entry])
  one_per_person(groups, found.filter(lead => groups.is_supported(lead)))
}

fn one_per_person(groups: Groups, matches: [Match]) -> List<Match> {
  var seen = Set<Size>()
  matches.filter(each => seen.add(groups.leaders[each.second]))
}

fn has_rival(groups: Groups, matches: [Match], chosen: Size) -> Bool {
  matches.any(
    other => not groups.are_one(other.second, chosen)
      and not groups.are_one(other.second, other.first)
      and not groups.could_merge(other.second, chosen)
      and groups.could_merge(other.second, other.first)
  )
}
