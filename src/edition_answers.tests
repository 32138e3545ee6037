// What random answers change, and when they're refused, compared with plain_model.tests.
import random
import ./entries { Submission }
import ./families
import ./plain_model { are_same_two, asks_about, faults, is_confirmed }
import ./queries
import ./random_answers { edition_with }
import ./random_editions { everything_written, with_random_editions, with_random_input }
import ./random_families

test "the order of the answers changes nothing that's written, and nor do repeats" (seed: u32) {
  with_random_input(seed, (branches, given) => {
    expect everything_written(edition_with(branches, given.reversed() + given))
      == everything_written(edition_with(branches, given))
  })
}

test "no query suggests that people who are different are one" (seed: u32) {
  with_random_editions(seed, edition => {
    person_of = edition.register.person_of
    for query in queries.find(edition) {
      for (x, y) in edition.answers.different {
        expect not asks_about(query, person_of, x, y)
        if query.question is :unconnected(namesakes) {
          expect not namesakes.any(other => are_same_two(person_of, (query.entry, other), (x, y)))
        }
      }
    }
  })
}

test "a confirmation changes nothing but its own queries" (seed: u32) {
  with_random_input(seed, (branches, given) => {
    edition = edition_with(branches, given)
    before = edition_with(branches, given.filter(answer => not answer.starts_with("confirm")))
    expect edition.register.people == before.register.people
    expect queries.find(edition) == queries.find(before).filter(query => match query.question {
      :departs_from_table(_) => not is_confirmed(edition, query.entry, :name)
      :died_before_birth | :born_before_parent(_) => not is_confirmed(edition, query.entry, :dates)
      :generation_differs(_, _) => not is_confirmed(edition, query.entry, :generation)
      :above_founder => not is_confirmed(edition, query.entry, :ancestor)
      else => true
    })
  })
}

test "links that are taken out of the submissions, and given as answers, change nothing else" (
  seed: u32,
) {
  var rng = random.new(seed)
  for _ in 0..10 {
    branches = families.branches(random_families.draw(edit rng).map(people => people[..]))
    var cut = List<Submission>(), given = List<Text>()
    for submission in branches {
      var people = copy submission.entries
      for edit entry in people {
        for link in copy entry.parents {
          if rng.below(2) == 0 { continue }

          parent = submission.entries[link.parent].full_id()
          given.push("link {entry.full_id()} kind={link.kind.name} parent={parent}")

          // The others stay, and so their answers are redundant.
          if rng.below(3) > 0 { entry.parents.retain(other => other != link) }
        }
      }

      cut.push(Submission.new(submission.branch, none, people))
    }

    before = edition_with(branches, [])
    after = edition_with(cut, given)
    expect after.register.people == before.register.people
      and after.generations == before.generations
      and everything_written(after)[1..] == everything_written(before)[1..]
  }
}

// Answers are added one at a time, so that most faults stand alone.
fn with_random_faults(seed: u32, check: fn(Set<Text>, Bool)) {
  var rng = random.new(seed)
  lineage = families.lineage()
  for _ in 0..10 {
    drawn = random_families.draw(edit rng)
    branches = families.branches(drawn.map(people => people[..]))
    _ = random_answers.try_each(edit rng, branches, (given, is_refused) => {
      check(faults(lineage, branches, given), is_refused)
    })
  }
}

test "answers are refused just when they have one of the faults" (seed: u32) {
  with_random_faults(seed, (found, is_refused) => { expect is_refused == not found.is_empty() })
}

test "the random answers have each fault by itself" {
  set_time_limit(120s)
  var seen = Set<Text>()
  for seed in 0..40 {
    with_random_faults(u32(seed), (found, _) => {
      if found.size == 1 { seen.add_all(found) }
    })
  }

  expect seen.keys().sorted() == [
    "both lines", "contradiction", "different", "loop", "loop of links", "no name", "no parent",
    "two parents",
  ]
}
