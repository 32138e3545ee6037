// Makes the merges that the editors' answers ask for, or says why one can't be made.
import ./conflicts { Conflict }
import ./elements { Invalid }
import ./entries { Entry, Kind, Link }
import ./evidence { Match }
import ./groups { Groups }
import ./set_aside { SetAside }

// This has to come before any other merge. `links` are those that answers gave.
pub fn merge_same(edit groups: Groups, links: [(Size, Link)]) {
  claim succeeds or not groups.same.is_empty()
  claim if succeeds { groups.has_merged_same() }

  pairs = groups.same.keys().sorted()
  for at, (first, second) in pairs {
    invariant every pair in pairs[..at] { groups.has_merged(pair) }

    if groups.are_one(first, second) { continue }

    if not groups.merge(Match { first, second, evidence: :answer }) {
      joined = listed(groups, groups.with_entry(first) + groups.with_entry(second))
      fail Invalid {
        reason: "the answers would make one person of {joined}, but {obstacle(groups, links, first, second)}",
      }
    }
  }
}

// Fails if an entry has no spelling left, and nor does any that it was joined to. Only an answer
// can merge such an entry.
pub fn check_named(groups: Groups, answers: [SetAside]) {
  for answer in answers {
    if groups.with_entry(answer.entry).all(at => groups.entries[at].name.is_blank()) {
      fail Invalid {
        reason: "the answers leave {groups.entries[answer.entry].full_id()} with no spelling, and join it to no entry that has one",
      }
    }
  }
}

fn obstacle(groups: Groups, links: [(Size, Link)], first: Size, second: Size) -> Text {
  all = groups.entries
  if groups.answered_different(first, second) is some((ours, theirs)) {
    return "another says that {listed(groups, [ours, theirs])} are different"
  }

  found = groups.obstacle(first, second, :same_answer)
  if found is some(:contradiction((ours, theirs), conflict)) {
    return "{listed(groups, [ours, theirs])} {disagreement(groups, all[ours], all[theirs], conflict)}"
  }

  if found != :own_ancestor { panic("nothing else stops an answer's merge") }

  // The answer that's at fault may be any on the loop.
  between = groups.people_between(first, second)
  others = between
    .map(leader => copy groups.members[leader])
    .filter(members => members.size > 1)
    .map(members => ", with {listed(groups, members)} as one person")
  on_loop = Set.of(between + [groups.leaders[first], groups.leaders[second]])
  linked = Set.of(links.map(((child, link)) => (child, link.parent)))
    .keys()
    .filter(
      ((child, parent)) => on_loop.has(groups.leaders[child])
        and on_loop.has(groups.leaders[parent])
    )
    .map(((child, parent)) => ", with {all[child].full_id()} as a child of {all[parent].full_id()}")
  "that person would be their own ancestor{(others + linked).join("")}"
}

fn disagreement(groups: Groups, ours: Entry, theirs: Entry, conflict: Conflict) -> Text {
  match conflict {
    :names => "disagree on the name"
    :sex => "disagree on the sex"
    :birth_dates => "disagree on the date of birth"
    :death_dates => "disagree on the date of death"
    :death_before_birth => "give a death before the birth"
    :parents(kind) => "have {kind.name} parents whose names disagree, {listed(groups, parents(ours, kind) + parents(theirs, kind))}"
  }
}

fn parents(entry: Entry, kind: Kind) -> List<Size> {
  entry.parents.filter(link => link.kind == kind).map(link => link.parent)
}

// Names two or more entries.
fn listed(groups: Groups, entries: [Size]) -> Text {
  ids = entries.sorted().map(at => groups.entries[at].full_id())
  "{ids[..ids.size - 1].join(", ")} and {ids[ids.size - 1]}"
}
