// Nobody is their own ancestor. For the proofs, that means that everyone can be given a rank that's
// greater than each of their parents'. No rank is ever worked out as the program runs.
import graph
import ./entries { Entry, Submission }

pub spec data Ranks { of: List<Int> }

spec fn puts_parents_first(ranks: Ranks, all: [Entry]) -> Bool {
  ranks.of.size == all.size and every child, entry in all {
    every link in entry.parents {
      link.parent < all.size and ranks.of[link.parent] < ranks.of[child]
    }
  }
}

pub spec fn is_loop_free(all: [Entry]) -> Bool {
  opaque

  any ranks: Ranks { puts_parents_first(ranks, all) }
}

// Each of these entries is a child of the next, and the last is a child of the first.
pub data Loop { ids: List<Text> }

pub fn refuse(all: [Entry]) {
  claim if succeeds { is_loop_free(all) }

  parents = graph.Graph.from_edges(all.size, edges(all)) else panic("every link is to an entry")
  order = parents.reverse_toposort() catch cycle {
    fail Loop { ids: cycle.nodes.map(at => all[at].id) }
  }

  spec ranks = Ranks {
    of: range_list(0, all.size).map(at => order.find_where(node => node == at) else 0),
  }

  prove every child, entry in all {
    every link in entry.parents {
      link.parent < all.size and ranks.of[link.parent] < ranks.of[child]
    }
  } by {
    prove link.parent < all.size
    prove parents.has_edge(child, u32.wrap(link.parent))
    prove order[ranks.of[child]] == child
    prove parents.all_successors_in(child, order, ranks.of[child])
  }

  prove puts_parents_first(ranks, all)
}

fn edges(all: [Entry]) -> List<(Int, Int)> {
  claim every child, entry in all {
    every link in entry.parents { result.has((child, link.parent)) }
  }

  var found = List<(Int, Int)>()
  for child, entry in all {
    for link in entry.parents { found.push((child, link.parent)) }
  }

  found
}

pub proof fn none_without_links(all: [Entry]) {
  require every entry in all { entry.parents.is_empty() }

  claim is_loop_free(all)

  prove puts_parents_first(Ranks { of: all.map(_ => 0) }, all)
}

pub proof fn none_after_appending(before: [Entry], submission: Submission, all: [Entry]) {
  require is_loop_free(before), before.is_prefix_of(all)
  require all.size == before.size + submission.entries.size,
    entries.has_at(all, submission, before.size)

  claim is_loop_free(all)

  // No link joins the two parts, so each keeps its own ranks.
  prove every ours: Ranks {
    every theirs: Ranks {
      if puts_parents_first(ours, before) and puts_parents_first(theirs, submission.entries) {
        puts_parents_first(Ranks { of: ours.of + theirs.of }, all)
      }
    }
  }
}
