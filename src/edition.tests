// Tries the whole merge on random submissions that are full of namesakes and contradictions, and
// checks the result with slow, plain code.
import random
import ./entries { Entry }
import ./families
import ./letters
import ./queries
import ./register_xml

const names: List<Str> = [
  "재문/在文", "재문", "종수/鍾洙", "종수", "종수", "/鍾洙", "종수/鍾秀", "영호",
]

const births: List<Str> = [
  "", "", "", "born=1850", "born=1850-03-02", "born=1850-03-02", "born=1851-03-02",
]

const deaths: List<Str> = ["", "", "", "died=1910", "died=1910-01-05"]

const extras: List<Str> = [
  "", "", "", "generation=1", "generation=3", "line=birth", "line=adoptive",
]

fn pick(edit rng: random.Rng, choices: [Str]) -> Text { choices[rng.below(choices.size)] }

fn random_branches(edit rng: random.Rng) -> List<Submission> {
  var branches = List<Text>()
  for _ in 0..2 + rng.below(3) {
    var people = List<Text>()
    if rng.below(3) > 0 { people.push("p0 재문 generation=1") }
    for at in people.size..2 + rng.below(5) {
      var person = "p{at}"
      for choices in [names, births, deaths, extras] { person += " " + pick(edit rng, choices) }
      if at > 0 and rng.below(4) > 0 { person += " birth-parent=p{rng.below(at)}" }
      if at > 0 and rng.below(4) == 0 { person += " adoptive-parent=p{rng.below(at)}" }
      people.push(person)
    }

    branches.push(people.join(";"))
  }

  families.branches(branches.map(people => people[..]))
}

fn with_random_editions(seed: u32, check: fn(List<Submission>, Edition)) {
  var rng = random.new(seed)
  for _ in 0..10 {
    branches = random_branches(edit rng)
    check(branches, Edition.of(families.lineage(), branches))
  }
}

// The people who are above this one, going by the entries' own links.
fn ancestors(register: Register, person: Size) -> Set<Size> {
  var found = Set<Size>()
  for _ in register.people {
    for at, entry in register.entries() {
      if register.person_of[at] != person and not found.has(register.person_of[at]) { continue }

      for link in entry.parents { found.add(register.person_of[link.parent]) }
    }
  }

  found
}

// README.md's rule for evidence, given which pairs of entries are known to be one person.
fn has_evidence(all: [Entry], first: Size, second: Size, are_one: fn(Size, Size) -> Bool) -> Bool {
  a = all[first]
  b = all[second]
  same_name = (a.name.hangul is not none and a.name.hangul == b.name.hangul)
    or (a.name.hanja is not none and a.name.hanja == b.name.hanja)
  if not same_name { return false }

  if a.stated_generation == 1 and b.stated_generation == 1 { return true }
  if a.born?.day is not none and a.born == b.born { return true }
  if a.died?.day is not none and a.died == b.died { return true }
  if a.born is not none
      and a.died is not none
      and a.born?.year == b.born?.year
      and a.died?.year == b.died?.year {
    return true
  }

  for x, child_x in all {
    for y, child_y in all {
      for up_x in child_x.parents {
        for up_y in child_y.parents {
          if up_x.kind != up_y.kind { continue }
          if (x, y) == (first, second) and are_one(up_x.parent, up_y.parent) { return true }
          if (up_x.parent, up_y.parent) == (first, second) and are_one(x, y) { return true }
        }
      }
    }
  }

  false
}

test "each merge has evidence that came before it, and there are no other merges" (seed: u32) {
  with_random_editions(seed, (_, edition) => {
    register = edition.register
    all = register.entries()
    var labels = List.filled_by(all.size, at => at)
    for merge in register.groups.merges {
      expect has_evidence(
        all,
        merge.first,
        merge.second,
        (x, y) => x != y and labels[x] == labels[y],
      )
      labels =
        labels.map(label => if label == labels[merge.second] { labels[merge.first] } else { label })
    }

    for x in 0..all.size {
      for y in 0..x {
        expect (labels[x] == labels[y]) == (register.person_of[x] == register.person_of[y])
      }
    }
  })
}

test "entries with evidence are merged or queried, unless a branch lists both people" (seed: u32) {
  with_random_editions(seed, (_, edition) => {
    all = edition.register.entries()
    person_of = edition.register.person_of
    branches_of =
      edition.register.people.map(person => Set.of(person.entries.map(at => all[at].branch)))
    for x in 0..all.size {
      for y in 0..x {
        if branches_of[person_of[x]].has_any(branches_of[person_of[y]]) { continue }
        if not has_evidence(all, x, y, (a, b) => a != b and person_of[a] == person_of[b]) {
          continue
        }

        expect edition.doubts.count(
          doubt => Set.of([person_of[doubt.first], person_of[doubt.second]])
            == Set.of([person_of[x], person_of[y]])
        ) == 1
      }
    }
  })
}

test "nobody is their own ancestor, and a missing generation is always asked about" (seed: u32) {
  with_random_editions(seed, (_, edition) => {
    register = edition.register
    asked = queries.find(edition)
      .filter(
        query => query.question is :unconnected(_)
          | :parent_missing(_)
          | :line_undeclared
          | :line_disputed(_)
          | :several_parents(_, _)
      )
      .map(query => register.person_of[query.entry])

    for person, generation in edition.generations {
      above = ancestors(register, person)
      expect not above.has(person)
      expect generation is not none or asked.any(other => other == person or above.has(other))
    }
  })
}

fn everything_written(edition: Edition) -> List<Text> {
  [register_xml.write(edition)]
    + letters.write(edition, Map(), queries.find(edition)).map(letter => letter.text)
}

test "the order of the submissions changes nothing that's written" (seed: u32) {
  with_random_editions(seed, (branches, edition) => {
    expect everything_written(Edition.of(families.lineage(), branches.reversed()))
      == everything_written(edition)
  })
}
