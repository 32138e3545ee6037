// Nobody is their own ancestor. For the proofs, that means that everyone can be given a rank that's
// greater than each of their parents'. No rank is ever worked out as the program runs.
import graph
import ./entries { Entry, Submission }

pub spec data Ranks { of: List<Int> }

spec fn puts_parents_first(ranks: Ranks, all: [Entry]) -> Bool {
  ranks.of.size == all.size and every child, entry in all {
    every link in entry.parents {
      link.parent < all.size and ranks.of[link.parent] < ranks.of[child]
    }
  }
}

pub spec fn is_loop_free(all: [Entry]) -> Bool {
  opaque

  any ranks: Ranks { puts_parents_first(ranks, all) }
}

// The same, if entries with one leader are one person.
pub spec fn is_loop_free_when_merged(all: [Entry], leaders: [Size]) -> Bool {
  opaque

  any ranks: Ranks { ranks_people(ranks, all, leaders) }
}

spec fn ranks_people(ranks: Ranks, all: [Entry], leaders: [Size]) -> Bool {
  puts_parents_first(ranks, all) and ranks.of.size == leaders.size and every at, leader in leaders {
    leader < leaders.size and leaders[leader] == leader and ranks.of[at] == ranks.of[leader]
  }
}

// Here and below, a person is known by their leader. The link may be of either kind, from any
// branch.
pub spec fn is_child_of(all: [Entry], leaders: [Size], child: Size, parent: Size) -> Bool {
  opaque

  any at, entry in all {
    any link in entry.parents {
      leaders.get(at) == child and leaders.get(link.parent) == parent
    }
  }
}

pub spec fn holds_parents(all: [Entry], leaders: [Size], people: Set<Size>, child: Size) -> Bool {
  every parent: Size {
    if is_child_of(all, leaders, child, parent) { people.has(parent) }
  }
}

pub spec fn holds_ancestry(all: [Entry], leaders: [Size], people: Set<Size>, person: Size) -> Bool {
  people.has(person) and every child in people { holds_parents(all, leaders, people, child) }
}

// Everyone counts as descending from themselves.
pub spec fn descends_from(all: [Entry], leaders: [Size], person: Size, ancestor: Size) -> Bool {
  opaque

  every people: Set<Size> {
    if holds_ancestry(all, leaders, people, person) { people.has(ancestor) }
  }
}

// What the ranks are for: a line in which each person is followed by a parent never ends where it
// began.
pub proof fn no_line_returns(all: [Entry], leaders: [Size], line: [Size]) {
  require is_loop_free_when_merged(all, leaders), line.size >= 2
  require every at in 1..line.size { is_child_of(all, leaders, line[at - 1], line[at]) }

  claim line[line.size - 1] != line[0]

  prove every ranks: Ranks {
    if ranks_people(ranks, all, leaders) { line[line.size - 1] != line[0] }
  } by {
    ranks_fall(all, leaders, ranks, line)
  }
}

proof fn ranks_fall(all: [Entry], leaders: [Size], ranks: Ranks, line: [Size]) {
  require ranks_people(ranks, all, leaders), line.size >= 2
  require every at in 1..line.size { is_child_of(all, leaders, line[at - 1], line[at]) }

  claim line[0] < all.size
    and line[line.size - 1] < all.size
    and ranks.of[line[line.size - 1]] < ranks.of[line[0]]

  if line.size > 2 { ranks_fall(all, leaders, ranks, line[1..]) }
}

// Each of these entries is a child of the next, and the last is a child of the first.
pub data Loop { entries: List<Entry> }

pub fn Loop.describe(self, name: fn(Entry) -> Text) -> Text {
  (@entries + @entries[..1]).map(name).join(", child of ")
}

pub fn refuse(all: [Entry]) {
  claim if succeeds { is_loop_free(all) }

  parents = graph.Graph.from_edges(all.size, edges(all)) else panic("every link is to an entry")
  order = parents.reverse_toposort() catch cycle {
    fail Loop { entries: cycle.nodes.map(at => all[at]) }
  }

  spec ranks = Ranks {
    of: range_list(0, all.size).map(at => order.find_where(node => node == at) else 0),
  }

  prove every child, entry in all {
    every link in entry.parents {
      link.parent < all.size and ranks.of[link.parent] < ranks.of[child]
    }
  } by {
    prove link.parent < all.size
    prove parents.has_edge(child, u32.wrap(link.parent))
    prove order[ranks.of[child]] == child
    prove parents.all_successors_in(child, order, ranks.of[child])
  }
}

fn edges(all: [Entry]) -> List<(Int, Int)> {
  claim every child, entry in all {
    every link in entry.parents { result.has((child, link.parent)) }
  }

  var found = List<(Int, Int)>()
  for child, entry in all {
    for link in entry.parents { found.push((child, link.parent)) }
  }

  found
}

pub proof fn none_without_links(all: [Entry]) {
  require every entry in all { entry.parents.is_empty() }

  claim is_loop_free(all)

  prove puts_parents_first(Ranks { of: all.map(_ => 0) }, all)
}

pub proof fn none_after_appending(before: [Entry], submission: Submission, all: [Entry]) {
  require is_loop_free(before), before.is_prefix_of(all)
  require all.size == before.size + submission.entries.size,
    entries.has_at(all, submission, before.size)

  claim is_loop_free(all)

  // No link joins the two parts, so each keeps its own ranks.
  prove every ours: Ranks {
    every theirs: Ranks {
      if puts_parents_first(ours, before) and puts_parents_first(theirs, submission.entries) {
        puts_parents_first(Ranks { of: ours.of + theirs.of }, all)
      }
    }
  }
}

pub proof fn descent_goes_on(all: [Entry], leaders: [Size], person: Size, ancestor: Size) {
  require descends_from(all, leaders, person, ancestor)

  claim every parent: Size {
    if is_child_of(all, leaders, ancestor, parent) { descends_from(all, leaders, person, parent) }
  }
}

pub spec fn is_relabeled(before: [Size], after: [Size], kept: Size, dropped: Size) -> Bool {
  kept < before.size
    and dropped < before.size
    and before[kept] == kept
    and before[dropped] == dropped
    and after.size == before.size
    and every at, leader in before {
      after[at] == if leader == dropped { kept } else { leader }
    }
}

pub proof fn none_after_merging(
  all: [Entry],
  before: [Size],
  after: [Size],
  kept: Size,
  dropped: Size,
) {
  require is_loop_free_when_merged(all, before), is_relabeled(before, after, kept, dropped)
  require not descends_from(all, before, kept, dropped),
    not descends_from(all, before, dropped, kept)

  claim is_loop_free_when_merged(all, after)

  prove every ranks: Ranks {
    if ranks_people(ranks, all, before) { is_loop_free_when_merged(all, after) }
  } by {
    (upper, lower) = if ranks.of[kept] <= ranks.of[dropped] {
      (kept, dropped)
    } else {
      (dropped, kept)
    }

    gap = ranks.of[lower] - ranks.of[upper]
    prove every ancestry: Set<Size> {
      if holds_ancestry(all, before, ancestry, lower) and not ancestry.has(upper) {
        is_loop_free_when_merged(all, after)
      }
    } by {
      // The lower one and their ancestors stay, and everyone else moves down.
      moved = moved_down(ranks, before, ancestry, gap)
      moving_down_keeps_order(all, before, ranks, ancestry, gap)

      // The two are then level, so they can share a rank.
      prove moved.of[kept] == moved.of[dropped]
    }
  }
}

spec fn moved_down(ranks: Ranks, leaders: [Size], staying: Set<Size>, gap: Int) -> Ranks {
  Ranks {
    of: range_list(0, ranks.of.size).map(
      at => ranks.of[at] + if at < leaders.size and staying.has(leaders[at]) { 0 } else { gap }
    ),
  }
}

proof fn moving_down_keeps_order(
  all: [Entry],
  leaders: [Size],
  ranks: Ranks,
  staying: Set<Size>,
  gap: Int,
) {
  require ranks_people(ranks, all, leaders), gap >= 0
  require every child in staying { holds_parents(all, leaders, staying, child) }

  claim ranks_people(moved_down(ranks, leaders, staying, gap), all, leaders)
}
