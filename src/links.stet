// Adds the links that the editors' answers give. The rest of the program then takes them for the
// entries' own, and only the register's <entry> looks at what was submitted.
import ./elements { Invalid }
import ./entries { Entry, Link }
import ./loops

// `originals` gains the entries that are changed, as they were before, unless it has them already.
// Fails if an entry would have two parents of one kind, or someone would be their own ancestor.
pub fn add(edit all: List<Entry>, edit originals: Map<Size, Entry>, answers: [(Size, Link)]) {
  if answers.is_empty() { return }

  for (entry, link) in answers {
    check_vacant(all, entry, link)
    if all[entry].parents.has(link) { continue }
    if not originals.has(entry) { originals[entry] = all[entry] }

    // The birth parent comes first, as in a submission.
    edit parents = all[entry].parents
    parents.insert(if link.kind == :birth { 0 } else { parents.size }, link)
  }

  loops.refuse(all) catch found {
    fail Invalid {
      reason: "the answers would make someone their own ancestor: {found.describe(entry => entry.full_id())}",
    }
  }
}

fn check_vacant(all: [Entry], entry: Size, link: Link) {
  other =
    all[entry].parents.first_where(each => each.kind == link.kind and each != link) else return
  fail Invalid {
    reason: "an answer gives {all[entry].full_id()} the {link.kind.name} parent {all[link.parent].full_id()}, but that entry already has {all[other.parent].full_id()}",
  }
}
