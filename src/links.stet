// Adds the links that the editors' answers give. The rest of the program then takes them for the
// entries' own, and only the register's <entry> looks at what was submitted.
import ./elements { Invalid }
import ./entries { Entry, Link }
import ./loops

// Whether `parents` are the links that the entry at `at` was submitted with, and just those that
// the answers add.
pub spec fn are_completed(
  parents: [Link],
  submitted: [Link],
  at: Size,
  answers: [(Size, Link)],
) -> Bool {
  (every link in submitted { parents.has(link) })
    and (every (entry, link) in answers { entry != at or parents.has(link) })
    and (every link in parents { submitted.has(link) or answers.has((at, link)) })
    and (parents == submitted or any (entry, _) in answers { entry == at })
}

// Fails if an entry would have two parents of one kind, or someone would be their own ancestor.
pub fn add(edit all: List<Entry>, answers: [(Size, Link)]) {
  claim succeeds or not answers.is_empty()
  claim all.size == (old all).size
  claim if succeeds and loops.is_loop_free(old all) { loops.is_loop_free(all) }
  claim if succeeds {
    every at, before in old all {
      all[at] == Entry { ..before, parents: all[at].parents }
        and are_completed(all[at].parents, before.parents, at, answers)
    }
  }

  claim if succeeds {
    every (entry, link) in answers { entry < all.size and is_only_one(all[entry].parents, link) }
  }

  if answers.is_empty() { return }

  for (entry, link) in answers {
    check_vacant(all, entry, link)
    if all[entry].parents.has(link) { continue }

    // The birth parent comes first, as in a submission.
    edit parents = all[entry].parents
    parents.insert(if link.kind == :birth { 0 } else { parents.size }, link)
  }

  loops.refuse(all) catch found {
    fail Invalid {
      reason: "the answers would make someone their own ancestor: {found.describe(entry => entry.full_id())}",
    }
  }
}

pub spec fn is_only_one(parents: [Link], link: Link) -> Bool {
  every other in parents { other.kind != link.kind or other == link }
}

fn check_vacant(all: [Entry], entry: Size, link: Link) {
  other =
    all[entry].parents.first_where(each => each.kind == link.kind and each != link) else return
  fail Invalid {
    reason: "an answer gives {all[entry].full_id()} the {link.kind.name} parent {all[link.parent].full_id()}, but that entry already has {all[other.parent].full_id()}",
  }
}
