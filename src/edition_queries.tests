// The queries about random submissions, compared with plain_model.tests.
import ./entries { Entry }
import ./families { near_misses }
import ./plain_model {
  ancestors, are_answered_different, are_born_alike, are_same_two, asked_if_one, asks_about,
  birth_parent, branches_listing, branches_to_ask, can_be_one, contradictions, entry_pairs,
  has_evidence, is_confirmed, is_earlier, labels_after, lines_diverge, names_agree,
  real_names_agree, shown_birth, with_label,
}
import ./queries
import ./random_editions { with_random_editions }

test "entries with evidence are merged or queried, unless a branch or an answer has both people" (
  seed: u32,
) {
  with_random_editions(seed, edition => {
    all = edition.register.entries()
    person_of = edition.register.person_of
    missed = near_misses(edition)
    branches_of =
      edition.register.people.map(person => Set.of(person.entries.map(at => all[at].branch)))
    for x in 0..all.size {
      for y in 0..x {
        if branches_of[person_of[x]].has_any(branches_of[person_of[y]]) { continue }
        if are_answered_different(edition.answers.different, person_of, x, y) { continue }
        if not has_evidence(all, person_of, x, y) { continue }

        expect missed.count(doubt => are_same_two(person_of, (doubt.first, doubt.second), (x, y)))
          == 1
      }
    }
  })
}

test "two children of one parent are asked about, unless something tells them apart" (seed: u32) {
  with_random_editions(seed, edition => {
    all = edition.register.entries()
    person_of = edition.register.person_of
    asked = queries.find(edition)
    parents = all.map(entry => Set.of(entry.parents.map(link => person_of[link.parent])))
    for x in 0..all.size {
      for y in 0..x {
        if parents[x].has_any(parents[y]) and can_be_one(edition, person_of, x, y) {
          expect asked.any(query => asks_about(query, person_of, x, y))
        }
      }
    }
  })
}

test "each branch is asked once about children who are apart only for want of a name" (seed: u32) {
  with_random_editions(seed, edition => {
    all = edition.register.entries()
    person_of = edition.register.person_of
    asked = queries.find(edition)
    links = all.map(entry => Set.of(entry.parents.map(link => (link.kind, person_of[link.parent]))))
    for x in 0..all.size {
      for y in 0..x {
        if links[x].has_any(links[y])
            and names_agree(all[x].name, all[y].name)
            and can_be_one(edition, person_of, x, y)
            and not entry_pairs(person_of, x, y)
              .any(((a, b)) => has_evidence(all, person_of, a, b)) {
          expect asked_if_one(edition, asked, x, y) == branches_listing(all, person_of, x, y)
        }
      }
    }
  })
}

test "each branch is asked once about people born alike under different names, unless they're twins" (
  seed: u32,
) {
  with_random_editions(seed, edition => {
    all = edition.register.entries()
    person_of = edition.register.person_of
    asked = queries.find(edition)
    for at, ours in edition.register.people {
      for theirs in edition.register.people[..at] {
        (x, y) = (ours.entries[0], theirs.entries[0])
        branches = branches_listing(all, person_of, x, y)
        if are_born_alike(all, person_of, x, y) {
          are_twins = Set.of(branches).size < branches.size
          are_different = are_answered_different(edition.answers.different, person_of, x, y)
          expect asked_if_one(edition, asked, x, y)
            == if are_twins or are_different { [] } else { branches }
        }
      }
    }
  })
}

test "whether two people are one is asked of just the right branches, once each" (seed: u32) {
  with_random_editions(seed, edition => {
    asked = queries.find(edition)
    missed = near_misses(edition)
    for at, ours in edition.register.people {
      for theirs in edition.register.people[..at] {
        (x, y) = (ours.entries[0], theirs.entries[0])
        if are_born_alike(edition.register.entries(), edition.register.person_of, x, y) { continue }

        expect asked_if_one(edition, asked, x, y) == branches_to_ask(edition, missed, asked, x, y)
      }
    }
  })
}

test "a contradiction or a loop that's given as a reason is really there" (seed: u32) {
  with_random_editions(seed, edition => {
    register = edition.register
    for doubt in near_misses(edition) {
      x = register.person_of[doubt.first]
      y = register.person_of[doubt.second]
      if doubt.reason is :conflict(conflict) {
        expect contradictions(register.entries(), doubt.first, doubt.second).has(conflict)
      }

      if doubt.reason == :ancestors_differ {
        labels = labels_after(register.entries().size, register.groups.merges)
        expect lines_diverge(register.entries(), labels, doubt.first, doubt.second)
      }

      if doubt.reason == :own_ancestor {
        expect ancestors(register.entries(), register.person_of, x).has(y)
          or ancestors(register.entries(), register.person_of, y).has(x)
      }
    }
  })
}

test "the top of each line is asked once, in words that fit where it stands" (seed: u32) {
  with_random_editions(seed, edition => {
    all = edition.register.entries()
    person_of = edition.register.person_of
    above_founder = ancestors(all, person_of, person_of[0])
    asked = queries.find(edition)
    for at, person in person_of {
      kinds = asked.filter(query => query.entry == at).map(query => "{query.question}")
      is_top = person != person_of[0] and ancestors(all, person_of, person).is_empty()
      expect kinds.count(kind => kind == "above_founder")
        == if is_top and above_founder.has(person) and not is_confirmed(edition, at, :ancestor) {
          1
        } else {
          0
        }

      expect kinds.count(kind => kind.starts_with("unconnected"))
        == if is_top and not above_founder.has(person) { 1 } else { 0 }
      expect not above_founder.has(person) or edition.generations[person] is none
    }
  })
}

test "an unconnected entry's namesakes are the numbered people who share a real name and could fit" (
  seed: u32,
) {
  with_random_editions(seed, edition => {
    all = edition.register.entries()
    person_of = edition.register.person_of
    for query in queries.find(edition) {
      :unconnected(namesakes) = query.question else continue
      fitting = List
        .filled_by(all.size, at => Size(at))
        .filter(
          other => edition.generation_of(other) is not none
            and real_names_agree(all[query.entry].name, all[other].name)
            and can_be_one(edition, person_of, query.entry, other)
        )
      expect namesakes.map(other => person_of[other]).sorted()
        == Set.of(fitting.map(other => person_of[other])).keys().sorted()
    }
  })
}

test "a branch is asked once about each impossible order of dates, and about no other" (seed: u32) {
  with_random_editions(seed, edition => {
    all = edition.register.entries()
    person_of = edition.register.person_of
    asked = queries.find(edition)
    for at, entry in all {
      own = asked.filter(query => query.entry == at).map(query => "{query.question}")
      is_open = not is_confirmed(edition, at, :dates)
      expect own.count(question => question == "died_before_birth")
        == if is_open and is_earlier(entry.died, entry.born) { 1 } else { 0 }

      sources: List<Entry> = if birth_parent(entry) is none {
        with_label(all, person_of, at)
      } else {
        [entry]
      }

      is_too_old = sources.filter_map(birth_parent)
        .any(parent => is_earlier(entry.born, shown_birth(all, person_of, parent)))
      expect own.count(question => question.starts_with("born_before_parent"))
        == if is_open and is_too_old { 1 } else { 0 }
    }
  })
}

test "the random submissions raise every kind of query" {
  var seen = Set<Text>()
  for seed in 0..60 {
    with_random_editions(u32(seed), edition => {
      for query in queries.find(edition) {
        seen.add(match query.question {
          :same_person(_, :born_alike) => "born_alike"
          :same_person(_, :adoption(_, _)) => "adoption"
          :same_person(other, :listed_twice)
            if near_misses(edition).all(doubt => doubt.second != other) => "respelled"
          else => "{query.question}".cut('(').0
        })
      }
    })
  }

  expect seen.keys().sorted() == [
    "above_founder", "adoption", "birth_and_adoption", "born_alike", "born_before_parent",
    "departs_from_table", "died_before_birth", "generation_differs", "line_disputed",
    "line_undeclared", "other_script", "parent_missing", "respelled", "same_person",
    "several_parents", "unconnected",
  ]
}
