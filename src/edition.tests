// The merges of random submissions, compared with plain_model.tests.
import ./families { near_misses }
import ./plain_model {
  ancestors, contradictions, has_evidence, has_rival, is_confirmed, labels_after, labels_from,
  lines_diverge,
}
import ./queries
import ./random_answers { edition_with }
import ./random_editions { everything_written, with_random_editions, with_random_input }

test "each merge has evidence that came before it, and there are no other merges" (seed: u32) {
  with_random_editions(seed, edition => {
    register = edition.register
    all = register.entries()
    merges = register.groups.merges
    for at, merge in merges {
      expect if merge.evidence == :answer {
        edition.answers.same.has((merge.first, merge.second))
      } else {
        has_evidence(all, labels_after(all.size, merges[..at]), merge.first, merge.second)
      }
    }

    labels = labels_after(all.size, merges)
    for x in 0..all.size {
      for y in 0..x {
        expect (labels[x] == labels[y]) == (register.person_of[x] == register.person_of[y])
      }
    }
  })
}

test "no two entries of one person contradict each other" (seed: u32) {
  with_random_editions(seed, edition => {
    all = edition.register.entries()
    answered = labels_from(all.size, edition.answers.same.keys())
    for person in edition.register.people {
      for at, x in person.entries {
        for y in person.entries[..at] {
          expect all[x].branch != all[y].branch or answered[x] == answered[y]
          expect contradictions(all, x, y) == []
        }
      }
    }
  })
}

test "no merge joins lines that diverge, and any that come to diverge are asked about" (seed: u32) {
  with_random_editions(seed, edition => {
    all = edition.register.entries()
    merges = edition.register.groups.merges
    person_of = edition.register.person_of
    for at, merge in merges {
      expect merge.evidence == :answer
        or not lines_diverge(all, labels_after(all.size, merges[..at]), merge.first, merge.second)
      expect not lines_diverge(all, labels_after(all.size, merges), merge.first, merge.second)
        or queries.find(edition).any(
          query => query.question is :several_parents(_, _)
            and person_of[query.entry] == person_of[merge.first]
        )
    }
  })
}

test "no merge has a rival when it's made, and a rival that's given as a reason is there" (
  seed: u32,
) {
  with_random_editions(seed, edition => {
    all = edition.register.entries()
    merges = edition.register.groups.merges
    for at, merge in merges {
      expect merge.evidence == :answer
        or not has_rival(edition, labels_after(all.size, merges[..at]), merge.first, merge.second)
    }

    for doubt in near_misses(edition).filter(doubt => doubt.reason == :rival) {
      expect has_rival(edition, labels_after(all.size, merges), doubt.first, doubt.second)
    }
  })
}

test "nobody is their own ancestor, and a missing generation is always asked about" (seed: u32) {
  with_random_editions(seed, edition => {
    register = edition.register
    asked = queries.find(edition)
      .filter(
        query => query.question is :unconnected(_)
          | :above_founder
          | :parent_missing(_)
          | :line_undeclared
          | :line_disputed(_)
          | :several_parents(_, _)
      )
      .map(query => register.person_of[query.entry])

    above_founder = ancestors(register.entries(), register.person_of, register.person_of[0])
    confirmed = above_founder.keys()
      .filter(person => is_confirmed(edition, register.people[person].entries[0], :ancestor))

    for person, generation in edition.generations {
      above = ancestors(register.entries(), register.person_of, person)
      expect not above.has(person)
      expect generation is not none
        or (asked + confirmed).any(other => other == person or above.has(other))
    }
  })
}

test "the order of the submissions changes nothing that's written" (seed: u32) {
  with_random_input(seed, (branches, given) => {
    expect everything_written(edition_with(branches.reversed(), given))
      == everything_written(edition_with(branches, given))
  })
}

// The other tests would pass on submissions in which nothing happens.
test "the random submissions have every kind of evidence, and every reason for doubt" {
  var seen = Set<Text>()
  for seed in 0..60 {
    with_random_editions(u32(seed), edition => {
      all = edition.register.entries()
      for merge in edition.register.groups.merges {
        seen.add("{merge.evidence}".cut('(').0)
        if merge.evidence == :parent
            and all[merge.first].parents.any(link => all[merge.second].parents.has(link)) {
          seen.add("linked parent")
        }
      }

      for doubt in near_misses(edition) { seen.add("{doubt.reason}") }
    })
  }

  expect seen.keys().sorted() == [
    "ancestors_differ", "answer", "birth_date", "child", "conflict(birth_dates)",
    "conflict(death_before_birth)", "conflict(death_dates)", "conflict(names)",
    "conflict(parents(adoptive))", "conflict(parents(birth))", "conflict(sex)", "death_date",
    "founder", "kind_of_link", "linked parent", "listed_twice", "own_ancestor", "parent", "rival",
    "unnamed", "years",
  ]
}
