// Searches for entries to merge. Each merge is evidence about that person's parents and children,
// so matches spread up and down the tree in rounds.
import graph
import ./answers { Answers }
import ./entries { Entry, Link, founder_entry }
import ./evidence { Match }
import ./groups { Groups }
import ./joins
import ./leads { Leads }
import ./loops

// Fails if the `same` answers can't all be followed, or leave someone without a name.
pub fn group(take all: List<Entry>, leads: Leads, answers: Answers = Answers {}) -> Groups {
  proved require loops.is_loop_free(all)

  claim succeeds or not answers.same.is_empty() or not answers.set_aside.is_empty()
  claim if succeeds {
    result.entries == old all
      and result.same == answers.same
      and result.different == answers.different
      and result.has_merged_same()
  }

  var groups = Groups.new(all, answers.same, answers.different)
  joins.merge_same(edit groups, answers.links)
  joins.check_named(groups, answers.set_aside)

  var search = Search { leads, to_pass_through: people_to_pass_through(groups, answers.links) }
  search.run(edit groups, possible_founders(groups.entries))
  groups
}

// A branch may number its own first ancestor 1. If he's linked to another branch, he's left out
// here. The search gets to him through his parent, whose merges may bring a rival to light.
fn possible_founders(all: [Entry]) -> List<Size> {
  List
    .filled_by(all.size, at => Size(at))
    .filter(
      at => all[at].stated_generation == 1
        and not all[at].parents.any(link => is_between_branches(all, at, link))
    )
}

// On its way down from the founder, the search would stop at anyone who has no match left to make.
// That may be so of those whom answers have merged, and of those above a link between branches,
// whom only one branch may list.
fn people_to_pass_through(groups: Groups, links: [(Size, Link)]) -> Set<Size> {
  all = groups.entries
  linked_parents = links
    .filter(((child, link)) => is_between_branches(all, child, link))
    .map(((_, link)) => link.parent)
  above_links = graph.reachable(linked_parents, at => all[at].parents.map(link => link.parent))
  leaders_of(groups, groups.merges.map(merge => merge.first) + above_links.keys())
}

fn is_between_branches(all: [Entry], child: Size, link: Link) -> Bool {
  all[child].branch != all[link.parent].branch
}

type Search {
  leads: read Leads,

  // The first time that the search reaches one of these leaders, it goes on to their relatives,
  // whether or not it merges them.
  to_pass_through: Set<Size>,
}

fn Search.run(edit self, edit groups: Groups, founders: [Size]) {
  // Working down from the founder is quickest, since two lines then meet at the parent.
  _ = @spread(edit groups, founders)

  // A merge can rule out someone's rival elsewhere, so stop only after a quiet look at everyone.
  everyone = List.filled_by(groups.entries.size, at => Size(at))
  while @spread(edit groups, everyone) {}
}

// Returns whether anyone was merged.
fn Search.spread(edit self, edit groups: Groups, start: [Size]) -> Bool {
  before = groups.merges.size
  var waiting = copy start
  while not waiting.is_empty() { waiting = @merge_round(edit groups, waiting) }

  groups.merges.size > before
}

// Merges these entries' clear matches, and returns the entries that may have new ones as a result.
fn Search.merge_round(edit self, edit groups: Groups, waiting: [Size]) -> List<Size> {
  var spread_from = List<Size>()
  for leader in leaders_of(groups, waiting) {
    // Someone who has been merged in this round was looked at as part of their new group.
    if groups.leaders[leader] != leader { continue }

    passes_through = @to_pass_through.swap_remove(leader)
    if merge_clear_matches(edit groups, @leads, leader) or passes_through {
      spread_from.push(leader)
    }
  }

  var affected = copy spread_from
  for leader in leaders_of(groups, spread_from) {
    for member in groups.members[leader] { affected.extend(@leads.relatives(groups, member)) }
  }

  affected
}

fn leaders_of(groups: Groups, entries: [Size]) -> Set<Size> {
  Set.of(entries.map(at => groups.leaders[at]))
}

// Tries each of this person's matches once, and returns whether any was merged. A match is clear
// unless one side also matches a rival, who can't be the same as the other side.
fn merge_clear_matches(edit groups: Groups, leads: Leads, entry: Size) -> Bool {
  before = groups.merges.size
  var ours = matches_of(groups, leads, entry)
  for proposal in copy ours {
    if not groups.could_merge(entry, proposal.second) { continue }

    theirs = matches_of(groups, leads, proposal.second)
    if has_rival(groups, theirs, entry) or has_rival(groups, ours, proposal.second) { continue }
    if not groups.merge(proposal) { panic("a clear match meets every rule for a merge") }

    // The merge may have brought in a rival for the next. Only the founder can gain a match that
    // neither side had.
    ours = if groups.are_one(entry, founder_entry) {
      matches_of(groups, leads, entry)
    } else {
      one_per_person(groups, ours + theirs)
    }
  }

  groups.merges.size > before
}

// A match with each person who has evidence of being this one.
fn matches_of(groups: Groups, leads: Leads, entry: Size) -> List<Match> {
  found = leads.for_person(groups, groups.leaders[entry])
  one_per_person(groups, found.filter(lead => groups.is_supported(lead)))
}

fn one_per_person(groups: Groups, matches: [Match]) -> List<Match> {
  var seen = Set<Size>()
  matches.filter(each => seen.add(groups.leaders[each.second]))
}

fn has_rival(groups: Groups, matches: [Match], chosen: Size) -> Bool {
  matches.any(
    other => not groups.are_one(other.second, chosen)
      and not groups.are_one(other.second, other.first)
      and not groups.could_merge(other.second, chosen)
      and groups.could_merge(other.second, other.first)
  )
}
