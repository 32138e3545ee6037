// Makes the merges that the editors' answers ask for, or says why one can't be made.
import ./conflicts { Conflict }
import ./elements { Invalid }
import ./entries { Entry, Link, Pair }
import ./evidence { Match }
import ./groups { Groups }
import ./set_aside { SetAside }

// This has to come before any other merge. `links` are those that answers gave.
pub fn merge_same(edit groups: Groups, links: [(Size, Link)]) {
  claim succeeds or not groups.same.is_empty()
  claim if succeeds { groups.has_merged_same() }

  pairs = groups.same.keys().sorted()
  for at, (first, second) in pairs {
    invariant every pair in pairs[..at] { groups.has_merged(pair) }

    if groups.are_one(first, second) { continue }

    if not groups.merge(Match { first, second, evidence: :answer }) {
      joined = listed(groups, groups.with_entry(first) + groups.with_entry(second))
      why_not = describe_obstacle(groups, links, first, second)
      fail Invalid { reason: "the answers would make one person of {joined}, but {why_not}" }
    }
  }
}

// Fails if an entry has no spelling left, and nor does any that it was joined to. Only an answer
// can merge such an entry.
pub fn check_named(groups: Groups, answers: [SetAside]) {
  for answer in answers {
    if groups.with_entry(answer.entry).all(at => groups.entries[at].name.is_blank()) {
      fail Invalid {
        reason: "the answers leave {groups.entries[answer.entry].full_id()} with no spelling, and join it to no entry that has one",
      }
    }
  }
}

fn describe_obstacle(groups: Groups, links: [(Size, Link)], first: Size, second: Size) -> Text {
  // Another answer is named even if the entries contradict each other too.
  if groups.answered_different(first, second) is some((ours, theirs)) {
    return "another says that {listed(groups, [ours, theirs])} are different"
  }

  match groups.obstacle(first, second, :same_answer) {
    some(:contradiction((ours, theirs), conflict)) => {
      how = disagreement(groups, groups.entries[ours], groups.entries[theirs], conflict)
      "{listed(groups, [ours, theirs])} {how}"
    }
    some(:own_ancestor) => describe_loop(groups, answers_on_loop(groups, links, first, second))
    else => panic("nothing else stops an answer's merge")
  }
}

// What the other answers add to a loop. Any of them may be the one at fault.
data AnswersOnLoop {
  joined: List<List<Size>>,  // the entries of each person whom `same` answers made
  linked: List<Pair>,        // the child and the parent of each `link` answer
}

// Traces the loop that merging these two entries would close.
fn answers_on_loop(
  groups: Groups,
  links: [(Size, Link)],
  first: Size,
  second: Size,
) -> AnswersOnLoop {
  between = groups.people_between(first, second)
  on_loop = Set.of(between + [groups.leaders[first], groups.leaders[second]])
  AnswersOnLoop {
    joined: between.map(leader => copy groups.members[leader]).filter(members => members.size > 1),
    linked: Set.of(links.map(((child, link)) => (child, link.parent)))
      .keys()
      .filter(((child, parent)) => [child, parent].all(at => on_loop.has(groups.leaders[at]))),
  }
}

fn describe_loop(groups: Groups, answers: AnswersOnLoop) -> Text {
  all = groups.entries
  var text = "that person would be their own ancestor"
  for members in answers.joined { text += ", with {listed(groups, members)} as one person" }
  for (child, parent) in answers.linked {
    text += ", with {all[child].full_id()} as a child of {all[parent].full_id()}"
  }

  text
}

fn disagreement(groups: Groups, ours: Entry, theirs: Entry, conflict: Conflict) -> Text {
  match conflict {
    :names => "disagree on the name"
    :sex => "disagree on the sex"
    :birth_dates => "disagree on the date of birth"
    :death_dates => "disagree on the date of death"
    :death_before_birth => "give a death before the birth"
    :parents(kind) => {
      parents = [ours.parent(kind), theirs.parent(kind)].filter_map(parent => parent)
      "have {kind.name} parents whose names disagree, {listed(groups, parents)}"
    }
  }
}

// Names two or more entries.
fn listed(groups: Groups, entries: [Size]) -> Text {
  ids = entries.sorted().map(at => groups.entries[at].full_id())
  "{ids[..ids.size - 1].join(", ")} and {ids[ids.size - 1]}"
}
