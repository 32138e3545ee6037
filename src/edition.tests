// Tries the whole merge on random submissions that are full of namesakes and contradictions,
// without answers and with them, and compares the result with plain_model.tests.
import random
import ./families
import ./letters
import ./plain_model {
  ancestors, are_answered_different, are_born_alike, are_same_two, asks_about, asked_if_one,
  birth_parent, branches_listing, branches_to_ask, can_be_one, contradictions, entry_pairs, faults,
  has_evidence, has_rival, is_confirmed, is_earlier, labels_after, labels_from, lines_diverge,
  names_agree, real_names_agree, shown_birth, with_label,
}
import ./queries
import ./random_answers { edition_with }
import ./random_families
import ./register_xml

// `check` gets some branches, and answers that they can follow.
fn with_random_input(seed: u32, check: fn(List<Submission>, List<Text>)) {
  var rng = random.new(seed), answering = random.new(~seed)
  for round in 0..13 {
    drawn = if round < 10 {
      random_families.draw(edit rng)
    } else {
      random_families.draw_kin(edit rng)
    }

    branches = families.branches(drawn.map(people => people[..]))
    check(branches, [])
    check(branches, random_answers.draw_accepted(edit answering, branches))
  }
}

fn with_random_editions(seed: u32, check: fn(Edition)) {
  with_random_input(seed, (branches, given) => check(edition_with(branches, given)))
}

test "each merge has evidence that came before it, and there are no other merges" (seed: u32) {
  with_random_editions(seed, edition => {
    register = edition.register
    all = register.entries()
    merges = register.groups.merges
    for at, merge in merges {
      expect if merge.evidence == :answer {
        edition.answers.same.has((merge.first, merge.second))
      } else {
        has_evidence(all, labels_after(all.size, merges[..at]), merge.first, merge.second)
      }
    }

    labels = labels_after(all.size, merges)
    for x in 0..all.size {
      for y in 0..x {
        expect (labels[x] == labels[y]) == (register.person_of[x] == register.person_of[y])
      }
    }
  })
}

test "entries with evidence are merged or queried, unless a branch or an answer has both people" (
  seed: u32,
) {
  with_random_editions(seed, edition => {
    all = edition.register.entries()
    person_of = edition.register.person_of
    branches_of =
      edition.register.people.map(person => Set.of(person.entries.map(at => all[at].branch)))
    for x in 0..all.size {
      for y in 0..x {
        if branches_of[person_of[x]].has_any(branches_of[person_of[y]]) { continue }
        if are_answered_different(edition.answers.different, person_of, x, y) { continue }
        if not has_evidence(all, person_of, x, y) { continue }

        expect edition.doubts.count(
          doubt => are_same_two(person_of, (doubt.first, doubt.second), (x, y))
        ) == 1
      }
    }
  })
}

test "no two entries of one person contradict each other" (seed: u32) {
  with_random_editions(seed, edition => {
    all = edition.register.entries()
    answered = labels_from(all.size, edition.answers.same.keys())
    for person in edition.register.people {
      for at, x in person.entries {
        for y in person.entries[..at] {
          expect all[x].branch != all[y].branch or answered[x] == answered[y]
          expect contradictions(all, x, y) == []
        }
      }
    }
  })
}

test "no merge joins lines that diverge, and any that come to diverge are asked about" (seed: u32) {
  with_random_editions(seed, edition => {
    all = edition.register.entries()
    merges = edition.register.groups.merges
    person_of = edition.register.person_of
    for at, merge in merges {
      expect merge.evidence == :answer
        or not lines_diverge(all, labels_after(all.size, merges[..at]), merge.first, merge.second)
      expect not lines_diverge(all, labels_after(all.size, merges), merge.first, merge.second)
        or queries.find(edition).any(
          query => query.question is :several_parents(_, _)
            and person_of[query.entry] == person_of[merge.first]
        )
    }
  })
}

test "no merge has a rival when it's made, and a rival that's given as a reason is there" (
  seed: u32,
) {
  with_random_editions(seed, edition => {
    all = edition.register.entries()
    merges = edition.register.groups.merges
    for at, merge in merges {
      expect merge.evidence == :answer
        or not has_rival(edition, labels_after(all.size, merges[..at]), merge.first, merge.second)
    }

    for doubt in edition.doubts.filter(doubt => doubt.reason == :rival) {
      expect has_rival(edition, labels_after(all.size, merges), doubt.first, doubt.second)
    }
  })
}

test "two children of one parent are asked about, unless something tells them apart" (seed: u32) {
  with_random_editions(seed, edition => {
    all = edition.register.entries()
    person_of = edition.register.person_of
    asked = queries.find(edition)
    parents = all.map(entry => Set.of(entry.parents.map(link => person_of[link.parent])))
    for x in 0..all.size {
      for y in 0..x {
        if parents[x].has_any(parents[y]) and can_be_one(edition, person_of, x, y) {
          expect asked.any(query => asks_about(query, person_of, x, y))
        }
      }
    }
  })
}

test "each branch is asked once about children who are apart only for want of a name" (seed: u32) {
  with_random_editions(seed, edition => {
    all = edition.register.entries()
    person_of = edition.register.person_of
    asked = queries.find(edition)
    links = all.map(entry => Set.of(entry.parents.map(link => (link.kind, person_of[link.parent]))))
    for x in 0..all.size {
      for y in 0..x {
        if links[x].has_any(links[y])
            and names_agree(all[x].name, all[y].name)
            and can_be_one(edition, person_of, x, y)
            and not entry_pairs(person_of, x, y)
              .any(((a, b)) => has_evidence(all, person_of, a, b)) {
          expect asked_if_one(edition, asked, x, y) == branches_listing(all, person_of, x, y)
        }
      }
    }
  })
}

test "each branch is asked once about people born alike under different names, unless they're twins" (
  seed: u32,
) {
  with_random_editions(seed, edition => {
    all = edition.register.entries()
    person_of = edition.register.person_of
    asked = queries.find(edition)
    for at, ours in edition.register.people {
      for theirs in edition.register.people[..at] {
        (x, y) = (ours.entries[0], theirs.entries[0])
        branches = branches_listing(all, person_of, x, y)
        if are_born_alike(all, person_of, x, y) {
          are_twins = Set.of(branches).size < branches.size
          are_different = are_answered_different(edition.answers.different, person_of, x, y)
          expect asked_if_one(edition, asked, x, y)
            == if are_twins or are_different { [] } else { branches }
        }
      }
    }
  })
}

test "whether two people are one is asked of just the right branches, once each" (seed: u32) {
  with_random_editions(seed, edition => {
    asked = queries.find(edition)
    for at, ours in edition.register.people {
      for theirs in edition.register.people[..at] {
        (x, y) = (ours.entries[0], theirs.entries[0])
        if are_born_alike(edition.register.entries(), edition.register.person_of, x, y) { continue }

        expect asked_if_one(edition, asked, x, y) == branches_to_ask(edition, asked, x, y)
      }
    }
  })
}

test "a contradiction or a loop that's given as a reason is really there" (seed: u32) {
  with_random_editions(seed, edition => {
    register = edition.register
    for doubt in edition.doubts {
      x = register.person_of[doubt.first]
      y = register.person_of[doubt.second]
      if doubt.reason is :conflict(conflict) {
        expect contradictions(register.entries(), doubt.first, doubt.second).has(conflict)
      }

      if doubt.reason == :ancestors_differ {
        labels = labels_after(register.entries().size, register.groups.merges)
        expect lines_diverge(register.entries(), labels, doubt.first, doubt.second)
      }

      if doubt.reason == :own_ancestor {
        expect ancestors(register.entries(), register.person_of, x).has(y)
          or ancestors(register.entries(), register.person_of, y).has(x)
      }
    }
  })
}

// The other tests would pass on submissions in which nothing happens.
test "the random submissions have every kind of evidence, and every reason for doubt" {
  var seen = Set<Text>()
  for seed in 0..60 {
    with_random_editions(u32(seed), edition => {
      all = edition.register.entries()
      for merge in edition.register.groups.merges {
        seen.add("{merge.evidence}".cut('(').0)
        if merge.evidence == :parent
            and all[merge.first].parents.any(link => all[merge.second].parents.has(link)) {
          seen.add("linked parent")
        }
      }

      for doubt in edition.doubts { seen.add("{doubt.reason}") }
    })
  }

  expect seen.keys().sorted() == [
    "ancestors_differ", "answer", "birth_date", "child", "conflict(birth_dates)",
    "conflict(death_before_birth)", "conflict(death_dates)", "conflict(names)",
    "conflict(parents(adoptive))", "conflict(parents(birth))", "conflict(sex)", "death_date",
    "founder", "kind_of_link", "linked parent", "listed_twice", "own_ancestor", "parent", "rival",
    "unnamed", "years",
  ]
}

test "the random submissions raise every kind of query" {
  var seen = Set<Text>()
  for seed in 0..60 {
    with_random_editions(u32(seed), edition => {
      for query in queries.find(edition) {
        seen.add(match query.question {
          :same_person(_, :born_alike) => "born_alike"
          :same_person(_, :adoption(_, _)) => "adoption"
          :same_person(other, :listed_twice)
            if edition.doubts.all(doubt => doubt.second != other) => "respelled"
          else => "{query.question}".cut('(').0
        })
      }
    })
  }

  expect seen.keys().sorted() == [
    "above_founder", "adoption", "birth_and_adoption", "born_alike", "born_before_parent",
    "departs_from_table", "died_before_birth", "generation_differs", "line_disputed",
    "line_undeclared", "other_script", "parent_missing", "respelled", "same_person",
    "several_parents", "unconnected",
  ]
}

test "nobody is their own ancestor, and a missing generation is always asked about" (seed: u32) {
  with_random_editions(seed, edition => {
    register = edition.register
    asked = queries.find(edition)
      .filter(
        query => query.question is :unconnected(_)
          | :above_founder
          | :parent_missing(_)
          | :line_undeclared
          | :line_disputed(_)
          | :several_parents(_, _)
      )
      .map(query => register.person_of[query.entry])

    above_founder = ancestors(register.entries(), register.person_of, register.person_of[0])
    confirmed = above_founder.keys()
      .filter(person => is_confirmed(edition, register.people[person].entries[0], :ancestor))

    for person, generation in edition.generations {
      above = ancestors(register.entries(), register.person_of, person)
      expect not above.has(person)
      expect generation is not none
        or (asked + confirmed).any(other => other == person or above.has(other))
    }
  })
}

test "the top of each line is asked once, in words that fit where it stands" (seed: u32) {
  with_random_editions(seed, edition => {
    all = edition.register.entries()
    person_of = edition.register.person_of
    above_founder = ancestors(all, person_of, person_of[0])
    asked = queries.find(edition)
    for at, person in person_of {
      kinds = asked.filter(query => query.entry == at).map(query => "{query.question}")
      is_top = person != person_of[0] and ancestors(all, person_of, person).is_empty()
      expect kinds.count(kind => kind == "above_founder")
        == if is_top and above_founder.has(person) and not is_confirmed(edition, at, :ancestor) {
          1
        } else {
          0
        }

      expect kinds.count(kind => kind.starts_with("unconnected"))
        == if is_top and not above_founder.has(person) { 1 } else { 0 }
      expect not above_founder.has(person) or edition.generations[person] is none
    }
  })
}

test "an unconnected entry's namesakes are the numbered people who share a real name and could fit" (
  seed: u32,
) {
  with_random_editions(seed, edition => {
    all = edition.register.entries()
    person_of = edition.register.person_of
    for query in queries.find(edition) {
      :unconnected(namesakes) = query.question else continue
      fitting = List
        .filled_by(all.size, at => Size(at))
        .filter(
          other => edition.generation_of(other) is not none
            and real_names_agree(all[query.entry].name, all[other].name)
            and can_be_one(edition, person_of, query.entry, other)
        )
      expect namesakes.map(other => person_of[other]).sorted()
        == Set.of(fitting.map(other => person_of[other])).keys().sorted()
    }
  })
}

test "a branch is asked once about each impossible order of dates, and about no other" (seed: u32) {
  with_random_editions(seed, edition => {
    all = edition.register.entries()
    person_of = edition.register.person_of
    asked = queries.find(edition)
    for at, entry in all {
      own = asked.filter(query => query.entry == at).map(query => "{query.question}")
      is_open = not is_confirmed(edition, at, :dates)
      expect own.count(question => question == "died_before_birth")
        == if is_open and is_earlier(entry.died, entry.born) { 1 } else { 0 }

      sources: List<Entry> = if birth_parent(entry) is none {
        with_label(all, person_of, at)
      } else {
        [entry]
      }

      is_too_old = sources.filter_map(birth_parent)
        .any(parent => is_earlier(entry.born, shown_birth(all, person_of, parent)))
      expect own.count(question => question.starts_with("born_before_parent"))
        == if is_open and is_too_old { 1 } else { 0 }
    }
  })
}

fn everything_written(edition: Edition) -> List<Text> {
  [register_xml.write(edition)]
    + letters.write(edition, Map(), queries.find(edition)).map(letter => letter.text)
}

test "the order of the submissions changes nothing that's written" (seed: u32) {
  with_random_input(seed, (branches, given) => {
    expect everything_written(edition_with(branches.reversed(), given))
      == everything_written(edition_with(branches, given))
  })
}

test "the order of the answers changes nothing that's written, and nor do repeats" (seed: u32) {
  with_random_input(seed, (branches, given) => {
    expect everything_written(edition_with(branches, given.reversed() + given))
      == everything_written(edition_with(branches, given))
  })
}

test "no query suggests that people who are different are one" (seed: u32) {
  with_random_editions(seed, edition => {
    person_of = edition.register.person_of
    for query in queries.find(edition) {
      for (x, y) in edition.answers.different {
        expect not asks_about(query, person_of, x, y)
        if query.question is :unconnected(namesakes) {
          expect not namesakes.any(other => are_same_two(person_of, (query.entry, other), (x, y)))
        }
      }
    }
  })
}

test "a confirmation changes nothing but its own queries" (seed: u32) {
  with_random_input(seed, (branches, given) => {
    edition = edition_with(branches, given)
    before = edition_with(branches, given.filter(answer => not answer.starts_with("confirm")))
    expect edition.register.people == before.register.people
    expect queries.find(edition) == queries.find(before).filter(query => match query.question {
      :departs_from_table(_) => not is_confirmed(edition, query.entry, :name)
      :died_before_birth | :born_before_parent(_) => not is_confirmed(edition, query.entry, :dates)
      :generation_differs(_, _) => not is_confirmed(edition, query.entry, :generation)
      :above_founder => not is_confirmed(edition, query.entry, :ancestor)
      else => true
    })
  })
}

test "links that are taken out of the submissions, and given as answers, change nothing else" (
  seed: u32,
) {
  var rng = random.new(seed)
  for _ in 0..10 {
    branches = families.branches(random_families.draw(edit rng).map(people => people[..]))
    var cut = List<Submission>(), given = List<Text>()
    for submission in branches {
      var people = copy submission.entries
      for edit entry in people {
        for link in copy entry.parents {
          if rng.below(2) == 0 { continue }

          parent = submission.entries[link.parent].full_id()
          given.push("link {entry.full_id()} kind={link.kind.name} parent={parent}")

          // The others stay, and so their answers are redundant.
          if rng.below(3) > 0 { entry.parents.retain(other => other != link) }
        }
      }

      cut.push(Submission.new(submission.branch, none, people))
    }

    before = edition_with(branches, [])
    after = edition_with(cut, given)
    expect after.register.people == before.register.people
      and after.generations == before.generations
      and everything_written(after)[1..] == everything_written(before)[1..]
  }
}

// Answers are added one at a time, so that most faults stand alone.
fn with_random_faults(seed: u32, check: fn(Set<Text>, Bool)) {
  var rng = random.new(seed)
  lineage = families.lineage()
  for _ in 0..10 {
    drawn = random_families.draw(edit rng)
    branches = families.branches(drawn.map(people => people[..]))
    _ = random_answers.try_each(edit rng, branches, (given, is_refused) => {
      check(faults(lineage, branches, given), is_refused)
    })
  }
}

test "answers are refused just when they have one of the faults" (seed: u32) {
  with_random_faults(seed, (found, is_refused) => { expect is_refused == not found.is_empty() })
}

test "the random answers have each fault by itself" {
  set_time_limit(120s)
  var seen = Set<Text>()
  for seed in 0..40 {
    with_random_faults(u32(seed), (found, _) => {
      if found.size == 1 { seen.add_all(found) }
    })
  }

  expect seen.keys().sorted() == [
    "both lines", "contradiction", "different", "loop", "loop of links", "no name", "no parent",
    "two parents",
  ]
}
