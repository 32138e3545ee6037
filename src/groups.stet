// Which entries are the same person. Every entry starts alone, and `merge` is the only way to
// change that, so the rules for merging hold whatever the search proposes.
import graph
import ./anchors
import ./conflicts { Conflict }
import ./dates
import ./entries { Entry, Link, Pair, founder_entry }
import ./evidence { Match }
import ./loops

// A group is known by its leader, which is its earliest entry.
pub type Groups {
  pub readonly entries: List<Entry>,
  pub readonly leaders: List<Size>,        // for each entry
  pub readonly members: List<List<Size>>,  // for each leader, and empty for other entries
  pub readonly merges: List<Match> = [],   // in the order that they were made
  pub readonly same: Set<Pair>,            // the entries that an editor says are one person
  pub readonly different: Set<Pair>,       // and those that an editor says are two
}
  claim @leaders.size == @entries.size and @members.size == @entries.size
  claim every at, leader in @leaders { leader < @members.size and @members[leader].has(at) }
  claim every leader in @leaders { leader < @leaders.size and @leaders[leader] == leader }
  claim every leader, group in @members {
    every member in group { member < @leaders.size and @leaders[member] == leader }
  }

  // The groups are just what `merges` makes them, and each of those had its evidence beforehand.
  claim every first, ours in @leaders {
    every second, theirs in @leaders {
      (ours == theirs) == evidence.are_joined(@merges, first, second)
    }
  }
  claim every at, merge in @merges {
    evidence.is_justified(@entries, @same, @merges[..at], merge)
      and not evidence.are_joined(@merges[..at], merge.first, merge.second)
  }

  // The editors' merges come first.
  claim every at, merge in @merges {
    every earlier in 0..at {
      merge.evidence != :answer or @merges[earlier].evidence == :answer
    }
  }

  // Names merge nobody, however many relatives share them, and whatever dates other families have.
  claim anchors.names_merge_nobody(@entries, @merges)

  // An unnamed child is never taken for another, whoever their parents are, unless an answer
  // names them.
  claim every first, ours in @leaders {
    every second, theirs in @leaders {
      if first != second and ours == theirs and anchors.is_anonymous(@entries, first) {
        any pair in @same { pair.0 == first or pair.1 == first }
      }
    }
  }

  // Nobody is their own ancestor, through any mix of branches and kinds of link.
  claim loops.is_loop_free_when_merged(@entries, @leaders)

  // Two entries that contradict each other are never one, even by way of a third.
  claim every first, ours in @entries {
    every second, theirs in @entries {
      if first != second and @leaders[first] == @leaders[second] {
        not conflicts.contradict(@entries, ours, theirs)
      }
    }
  }

  // Nor are two that an editor says are different.
  claim every (first, second) in @different {
    first < @leaders.size and second < @leaders.size and @leaders[first] != @leaders[second]
  }

  // Two entries of one branch are one person only if the answers alone make them so.
  claim every first, ours in @entries {
    every second, theirs in @entries {
      if first != second and ours.branch == theirs.branch and @leaders[first] == @leaders[second] {
        evidence.are_joined(evidence.answered(@merges), first, second)
      }
    }
  }

  // No merge makes someone die before they were born. That follows from the claim on
  // contradictions only while conflicts.stet counts it as one. This doesn't use that list, so it
  // would fail if the case were dropped from both the list and its code.
  claim every first, ours in @entries {
    every second, theirs in @entries {
      if first != second
          and @leaders[first] == @leaders[second]
          and ours.died is some(died)
          and theirs.born is some(born) {
        not dates.is_earlier(died, born)
      }
    }
  }

pub fn Groups.new(
  take all: List<Entry>,
  same: Set<Pair> = Set(),
  different: Set<Pair> = Set(),
) -> Groups {
  proved require loops.is_loop_free(all)
  require every (first, second) in different { first != second and max(first, second) < all.size }

  claim result.entries == old all and result.same == same and result.different == different
  claim every at, leader in result.leaders { leader == at }

  Groups {
    leaders: List.filled_by(all.size, at => at),
    members: List.filled_by(all.size, at => [at]),
    entries: all,
    same,
    different,
  }
}

pub fn Groups.are_one(self, first: Size, second: Size) -> Bool {
  @leaders[first] == @leaders[second]
}

// Whether each pair that an editor says is one person has been merged.
pub spec fn Groups.has_merged_same(self) -> Bool {
  every pair in @same { @has_merged(pair) }
}

pub spec fn Groups.has_merged(self, pair: Pair) -> Bool {
  pair.0 < @leaders.size and pair.1 < @leaders.size and @leaders[pair.0] == @leaders[pair.1]
}

// The entries for the same person as this one, including itself.
pub fn Groups.with_entry(self, entry: Size) -> [Size] { @members[@leaders[entry]] }

// Merges the two entries' groups if the rules allow it, and returns whether it did.
pub fn Groups.merge(edit self, proposal: Match) -> Bool {
  claim @entries == old @entries and @same == old @same and @different == old @different

  // A merge needs an answer, or a name and something more that was already known.
  claim if result {
    evidence.is_justified(@entries, @same, old @merges, proposal)
  }

  claim @merges == if result { old @merges + [proposal] } else { old @merges }

  // Nothing but these stops a match that has its evidence.
  claim if not result and evidence.is_justified(@entries, @same, @merges, proposal) {
    @are_one(proposal.first, proposal.second)
      or @obstacle_besides_loop(proposal.first, proposal.second, purpose_of(proposal)) is not none
      or @would_loop(proposal.first, proposal.second)
  }

  // It joins those two people, and nobody else.
  claim if not result { @leaders == old @leaders }
  claim if result {
    every first in 0..@leaders.size {
      every second in 0..@leaders.size {
        @are_one(first, second)
          == ((old self).are_one(first, second)
            or (is_in(old @leaders, proposal, first) and is_in(old @leaders, proposal, second)))
      }
    }
  }

  Match { first, second, .. } = proposal
  if @are_one(first, second) or not @is_supported(proposal) { return false }
  if @obstacle_besides_loop(first, second, purpose_of(proposal)) is not none { return false }

  // Unlike `obstacle`, this follows even siblings' lines, since the proof rests on it.
  if @would_loop(first, second) { return false }

  prove every ours, our_leader in @leaders {
    every theirs, their_leader in @leaders {
      if our_leader == @leaders[first] and their_leader == @leaders[second] {
        not conflicts.contradict(@entries, @entries[ours], @entries[theirs])
          and not conflicts.contradict(@entries, @entries[theirs], @entries[ours])
          and (proposal.evidence == :answer or @entries[ours].branch != @entries[theirs].branch)
      }
    }
  }

  prove every (ours, theirs) in @different {
    not (is_in(@leaders, proposal, ours) and is_in(@leaders, proposal, theirs))
  }

  proof conflicts.death_before_birth_contradicts(@entries)
  proof anchors.evidence_needs_an_anchor(@entries, @same, @merges, proposal)
  proof anchors.evidence_is_never_anonymous(@entries, @same, @merges, proposal)

  kept = min(@leaders[first], @leaders[second])
  dropped = max(@leaders[first], @leaders[second])
  moved = replace(edit @members[dropped], [])
  relabel(edit @leaders, moved, kept)
  @members[kept].extend(moved)
  proof loops.none_after_merging(@entries, old @leaders, @leaders, kept, dropped)

  @merges.push(proposal)
  true
}

fn relabel(edit leaders: List<Size>, moved: [Size], leader: Size) {
  claim leaders.size == (old leaders).size
  claim every at, now in leaders {
    now == if moved.has(at) { leader } else { (old leaders)[at] }
  }

  for member in moved { leaders[member] = leader }
}

spec fn is_in(leaders: [Size], proposal: Match, entry: Int) -> Bool {
  leaders[entry] == leaders[proposal.first] or leaders[entry] == leaders[proposal.second]
}

// Whether the entries share a name or an answer, and the evidence is true of them. A relative only
// counts once they've been merged, so a father and a son can't vouch for each other with nothing
// but names.
pub fn Groups.is_supported(self, proposal: Match) -> Bool {
  claim result == evidence.is_justified(@entries, @same, @merges, proposal)

  first = @entries[proposal.first]
  second = @entries[proposal.second]
  (proposal.evidence == :answer or first.name.is_shared_with(second.name))
    and match proposal.evidence {
      :answer => @same.has((proposal.first, proposal.second))
        and (@merges.is_empty() or @merges[@merges.size - 1].evidence == :answer)
      :founder => first.stated_generation == 1
        and second.stated_generation == 1
        and (@are_one(proposal.first, founder_entry) or @are_one(proposal.second, founder_entry))
      :birth_date =>
        first.born is some(ours) and second.born is some(theirs) and ours.is_same_day(theirs)
      :death_date =>
        first.died is some(ours) and second.died is some(theirs) and ours.is_same_day(theirs)
      :years => first.years() is some(years) and second.years() == years
      :parent => @have_same_parent(proposal.first, proposal.second)
        and first.name.shares_real_name_with(second.name)
      :child((our_child, their_child)) => @were_merged(our_child, their_child)
        and @entries[our_child].parents.any(
          ours => @entries[their_child].parents.any(
            theirs => ours.kind == theirs.kind
              and ours.parent == proposal.first
              and theirs.parent == proposal.second
          )
        )
    }
}

// Whether the two entries give parents who have been merged, by the same kind of link. Through an
// answer's link, two branches can also give the very same entry, which needs no merge.
pub fn Groups.have_same_parent(self, first: Size, second: Size) -> Bool {
  @entries[first].parents.any(
    ours => @entries[second].parents.any(
      theirs => ours.kind == theirs.kind
        and (@were_merged(ours.parent, theirs.parent)
          or (ours.parent == theirs.parent and @entries[first].branch != @entries[second].branch))
    )
  )
}

fn Groups.were_merged(self, first: Size, second: Size) -> Bool {
  first != second and @are_one(first, second)
}

// Everything that can tell two people apart. A pair has an entry of each.
pub type Obstacle =
  | one_branch  // A branch lists both.
  | contradiction(Pair, Conflict)
  | answered_different
  | diverging_lines
  | own_ancestor  // One descends from the other.

// Why two people are compared, which decides whether two of the obstacles count. The others always
// do. A query about a `double_entry` doubts a branch's word, and a `same_answer` overrules it.
pub table Purpose | counts_one_branch: Bool | counts_diverging_lines: Bool {
  matching        | true                    | true
  double_entry    | false                   | true
  same_answer     | false                   | false
}

fn purpose_of(proposal: Match) -> Purpose {
  if proposal.evidence == :answer { :same_answer } else { :matching }
}

// The first thing found that tells these two entries' people apart. The quickest checks come first.
pub fn Groups.obstacle(self, first: Size, second: Size, purpose: Purpose) -> Obstacle? {
  if @obstacle_besides_loop(first, second, purpose) is some(found) { return found }

  // Most pairs have the same parents, and then there's no need to follow their lines.
  if @parents_of(first) == @parents_of(second) { return none }

  if @would_loop(first, second) { :own_ancestor } else { none }
}

// Whether these two entries' people would be merged, given evidence and no rival.
pub fn Groups.could_merge(self, first: Size, second: Size) -> Bool {
  @obstacle(first, second, :matching) is none
}

fn Groups.obstacle_besides_loop(self, first: Size, second: Size, purpose: Purpose) -> Obstacle? {
  if @obstacle_in_entries(first, second, purpose) is some(found) { return found }
  if @answered_different(first, second) is not none { return :answered_different }
  if purpose.counts_diverging_lines and @diverging_ancestors(first, second) is not none {
    return :diverging_lines
  }

  none
}

fn Groups.obstacle_in_entries(self, first: Size, second: Size, purpose: Purpose) -> Obstacle? {
  claim (result is none) == every ours in @with_entry(first) {
    every theirs in @with_entry(second) {
      not (purpose.counts_one_branch and @entries[ours].branch == @entries[theirs].branch)
        and not conflicts.contradict(@entries, @entries[ours], @entries[theirs])
        and not conflicts.contradict(@entries, @entries[theirs], @entries[ours])
    }
  }

  for ours in @with_entry(first) {
    for theirs in @with_entry(second) {
      if purpose.counts_one_branch and @entries[ours].branch == @entries[theirs].branch {
        return :one_branch
      }

      if conflicts.between(@entries, @entries[ours], @entries[theirs]) is some(conflict) {
        return :contradiction((ours, theirs), conflict)
      }
    }
  }

  none
}

// An answer that keeps these two entries' people apart, with an entry of each.
pub fn Groups.answered_different(self, first: Size, second: Size) -> Pair? {
  require first < @leaders.size, second < @leaders.size

  claim (result is none) == every ours in @with_entry(first) {
    every theirs in @with_entry(second) {
      not @different.has((ours, theirs)) and not @different.has((theirs, ours))
    }
  }

  if @different.is_empty() { return none }

  for ours in @with_entry(first) {
    for theirs in @with_entry(second) {
      if @different.has((ours, theirs)) or @different.has((theirs, ours)) { return (ours, theirs) }
    }
  }

  none
}

// Follows two people's lines upward until they meet, and returns the entries of the nearest
// ancestors who stand in the same place but have wholly different names. In a large lineage,
// cousins can share a name, a birthday and a father's name. A lesser difference doesn't count here,
// or one slip in an ancestor's record would keep all of their descendants apart.
pub fn Groups.diverging_ancestors(self, first: Size, second: Size) -> Pair? {
  parents = @unmerged_parents(first, second)
  if parents.is_empty() { return none }

  for (our_leader, their_leader) in graph.reachable(
    parents,
    pair => @unmerged_parents(pair.0, pair.1),
  ) {
    their_entries = @one_entry_per_name(their_leader)
    for ours in @one_entry_per_name(our_leader) {
      for theirs in their_entries {
        our_name = @entries[ours].name
        their_name = @entries[theirs].name
        if our_name.differs_from(their_name) and not our_name.is_shared_with(their_name) {
          return (ours, theirs)
        }
      }
    }
  }

  none
}

// An early ancestor has an entry from every branch, but only a few ways of writing the name.
fn Groups.one_entry_per_name(self, leader: Size) -> List<Size> {
  var found = List<Size>()
  for member in @members[leader] {
    if found.all(other => @entries[other].name != @entries[member].name) { found.push(member) }
  }

  found
}

// The pairs of leaders that would have to be one person too, if these two people were one.
fn Groups.unmerged_parents(self, first: Size, second: Size) -> List<Pair> {
  var pairs = List<Pair>()
  their_parents = @parents_of(second)
  for ours in @parents_of(first) {
    for theirs in their_parents {
      if ours.kind == theirs.kind and ours.parent != theirs.parent {
        pairs.push((ours.parent, theirs.parent))
      }
    }
  }

  pairs
}

// The links from all of this person's entries, each to the parent's leader.
fn Groups.parents_of(self, entry: Size) -> List<Link> {
  claim every link in result {
    loops.is_child_of(@entries, @leaders, @leaders[entry], link.parent)
  }

  claim every parent: Size {
    if loops.is_child_of(@entries, @leaders, @leaders[entry], parent) {
      any link in result { link.parent == parent }
    }
  }

  var links = List<Link>()
  for member in @with_entry(entry) {
    for link in @entries[member].parents {
      links.push_unique(Link { ..link, parent: @leaders[link.parent] })
    }
  }

  prove every member in @with_entry(entry) {
    every link in @entries[member].parents {
      link.parent < @leaders.size and links.has(Link { ..link, parent: @leaders[link.parent] })
    }
  }

  links
}

// Whether one of the two people descends from the other, through links of either kind.
fn Groups.would_loop(self, first: Size, second: Size) -> Bool {
  claim result
    == (loops.descends_from(@entries, @leaders, @leaders[first], @leaders[second])
      or loops.descends_from(@entries, @leaders, @leaders[second], @leaders[first]))

  @with_ancestors(first).has(@leaders[second]) or @with_ancestors(second).has(@leaders[first])
}

// The leaders of those who descend from one of the two people, and are an ancestor of the other.
pub fn Groups.people_between(self, first: Size, second: Size) -> List<Size> {
  (upper, lower) = if @with_ancestors(first).has(@leaders[second]) {
    (second, first)
  } else {
    (first, second)
  }

  @with_ancestors(lower)
    .keys()
    .filter(
      person => not @are_one(person, upper)
        and not @are_one(person, lower)
        and @with_ancestors(person).has(@leaders[upper])
    )
}

// graph.reachable would do, but a proof can't use its claims, since `parents_of` may panic.
fn Groups.with_ancestors(self, entry: Size) -> Set<Size> {
  claim entry < @leaders.size
  claim loops.holds_ancestry(@entries, @leaders, result, @leaders[entry])
  claim every ancestor in result {
    loops.descends_from(@entries, @leaders, @leaders[entry], ancestor)
  }

  person = @leaders[entry]
  var found = Set.of([person]), waiting: List<Size> = [person]
  while waiting.pop() is some(child) {
    invariant found.has(person)
    invariant every ancestor in waiting { found.has(ancestor) }
    invariant every ancestor in found {
      ancestor < @leaders.size and @leaders[ancestor] == ancestor
    }

    invariant every ancestor in found { loops.descends_from(@entries, @leaders, person, ancestor) }
    invariant every ancestor in found {
      waiting.has(ancestor) or loops.holds_parents(@entries, @leaders, found, ancestor)
    }

    proof loops.descent_goes_on(@entries, @leaders, person, child)
    add_new(edit found, edit waiting, @parents_of(child))
  }

  found
}

fn add_new(edit found: Set<Size>, edit waiting: List<Size>, links: [Link]) {
  claim every person: Size {
    found.has(person) == ((old found).has(person) or any link in links { link.parent == person })
  }

  claim every person: Size {
    waiting.has(person)
      == ((old waiting).has(person) or (found.has(person) and not (old found).has(person)))
  }

  for link in links {
    if found.add(link.parent) { waiting.push(link.parent) }
  }
}
