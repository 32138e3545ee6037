// Tries the whole merge on random submissions that are full of namesakes and contradictions,
// without answers and with them, and checks the result with slow, plain code.
import random
import ./answers { Topic }
import ./conflicts { Conflict }
import ./dates { Date }
import ./entries { Pair }
import ./evidence { Match }
import ./families
import ./letters
import ./names { Name, Spelling }
import ./queries { Query }
import ./random_answers { edition_with }
import ./random_families
import ./register_xml

// `check` gets some branches, and answers that they can follow.
fn with_random_input(seed: u32, check: fn(List<Submission>, List<Text>)) {
  var rng = random.new(seed), answering = random.new(~seed)
  for round in 0..13 {
    drawn = if round < 10 {
      random_families.draw(edit rng)
    } else {
      random_families.draw_kin(edit rng)
    }

    branches = families.branches(drawn.map(people => people[..]))
    check(branches, [])
    check(branches, random_answers.draw_accepted(edit answering, branches))
  }
}

fn with_random_editions(seed: u32, check: fn(Edition)) {
  with_random_input(seed, (branches, given) => check(edition_with(branches, given)))
}

// The people who are above this one, going by the entries' own links.
fn ancestors(all: [Entry], labels: [Size], person: Size) -> Set<Size> {
  var found = Set<Size>()
  for _ in all {
    for at, entry in all {
      if labels[at] != person and not found.has(labels[at]) { continue }

      for link in entry.parents { found.add(labels[link.parent]) }
    }
  }

  found
}

// The models below go by what was written, and know only the names that random_families draws.
fn tidied(spelling: Spelling?) -> Text? {
  (try spelling).written.replace("\u{200b}", "").replace("\u{f99f}", "烈")
}

fn names_agree(a: Name, b: Name) -> Bool {
  (a.hangul is not none and tidied(a.hangul) == tidied(b.hangul))
    or (a.hanja is not none and tidied(a.hanja) == tidied(b.hanja))
}

fn real_names_agree(a: Name, b: Name) -> Bool {
  [(a.hangul, b.hangul), (a.hanja, b.hanja)].any(((ours, theirs)) => {
    tidied(ours) is some(word)
      and tidied(theirs) == word
      and word is not "女" | "녀" | "여" | "미상" | "未詳"
  })
}

fn names_disagree(a: Name, b: Name) -> Bool {
  [(a.hangul, b.hangul), (a.hanja, b.hanja)].any(((ours, theirs)) => {
    tidied(ours) is some(x) and tidied(theirs) is some(y) and sound_of(x) != sound_of(y)
  })
}

fn sound_of(word: Str) -> Text { word.replace("렬", "열").replace("녀", "여") }

fn dates_disagree(first: Date?, second: Date?) -> Bool {
  (some(a), some(b)) = (first, second) else return false
  if a.calendar == b.calendar {
    return not "{a.written}-".starts_with("{b.written}-")
      and not "{b.written}-".starts_with("{a.written}-")
  }

  not solar_months(a).any(month => solar_months(b).has(month))
}

// Each year and month of the solar calendar that the date may fall in.
fn solar_months(date: Date) -> List<(Int, Int)> {
  var months = List<(Int, Int)>()
  for own in 1..=12 {
    if (date.month?.number else own) != own { continue }

    for month in own..=if date.calendar == :lunar { own + 2 } else { own } {
      months.push(if month > 12 { (date.year + 1, month - 12) } else { (date.year, month) })
    }
  }

  months
}

fn is_earlier(first: Date?, second: Date?) -> Bool {
  (some(a), some(b)) = (first, second) else return false
  if a.calendar == b.calendar { return dates_disagree(a, b) and a.written < b.written }

  solar_months(a).all(ours => solar_months(b).all(theirs => ours < theirs))
}

fn contradictions(all: [Entry], first: Size, second: Size) -> List<Conflict> {
  a = all[first]
  b = all[second]
  var found = List<Conflict>()
  if names_disagree(a.name, b.name) { found.push(:names) }
  if [a.sex, b.sex].has(:male) and [a.sex, b.sex].has(:female) { found.push(:sex) }
  if dates_disagree(a.born, b.born) { found.push(:birth_dates) }
  if dates_disagree(a.died, b.died) { found.push(:death_dates) }
  if is_earlier(a.died, b.born) or is_earlier(b.died, a.born) { found.push(:death_before_birth) }

  for ours in a.parents {
    theirs = b.parents.first_where(link => link.kind == ours.kind) else continue
    if names_disagree(all[ours.parent].name, all[theirs.parent].name) {
      found.push(:parents(ours.kind))
    }
  }

  found
}

// NOTES.md's rule for lines that diverge, where entries with one label are one person.
fn lines_diverge(all: [Entry], labels: [Size], first: Size, second: Size) -> Bool {
  for ours in with_label(all, labels, first).flat_map(entry => entry.parents) {
    for theirs in with_label(all, labels, second).flat_map(entry => entry.parents) {
      if ours.kind != theirs.kind or labels[ours.parent] == labels[theirs.parent] { continue }

      for a in with_label(all, labels, ours.parent) {
        for b in with_label(all, labels, theirs.parent) {
          if names_disagree(a.name, b.name) and not names_agree(a.name, b.name) { return true }
        }
      }

      if lines_diverge(all, labels, ours.parent, theirs.parent) { return true }
    }
  }

  false
}

fn with_label(all: [Entry], labels: [Size], entry: Size) -> List<Entry> {
  List
    .filled_by(all.size, at => at)
    .filter(at => labels[at] == labels[entry])
    .map(at => copy all[at])
}

fn labels_after(size: Size, merges: [Match]) -> List<Size> {
  var labels = List.filled_by(size, at => Size(at))
  for merge in merges {
    labels =
      labels.map(label => if label == labels[merge.second] { labels[merge.first] } else { label })
  }

  labels
}

// Each entry's label, if only these pairs are one person.
fn labels_from(size: Size, same: [Pair]) -> List<Size> {
  labels_after(size, same.map(((first, second)) => Match { first, second, evidence: :answer }))
}

fn are_answered_different(different: Set<Pair>, labels: [Size], first: Size, second: Size) -> Bool {
  different.any(
    ((x, y)) => Set.of([labels[x], labels[y]]) == Set.of([labels[first], labels[second]])
  )
}

fn is_confirmed(edition: Edition, entry: Size, topic: Topic) -> Bool {
  person_of = edition.register.person_of
  edition.answers.confirmed.any(
    ((at, about)) => about == topic and person_of[at] == person_of[entry]
  )
}

// README.md's rule for evidence, given which pairs of entries are known to be one person.
fn has_evidence(all: [Entry], first: Size, second: Size, are_one: fn(Size, Size) -> Bool) -> Bool {
  a = all[first]
  b = all[second]
  if not names_agree(a.name, b.name) { return false }

  if a.stated_generation == 1
      and b.stated_generation == 1
      and [first, second].any(at => at == 0 or are_one(at, 0)) {
    return true
  }

  if a.born?.day is not none and a.born == b.born { return true }
  if a.died?.day is not none and a.died == b.died { return true }
  if a.born is not none
      and a.died is not none
      and a.born?.year == b.born?.year
      and a.died?.year == b.died?.year {
    return true
  }

  for x, child_x in all {
    for y, child_y in all {
      for up_x in child_x.parents {
        for up_y in child_y.parents {
          if up_x.kind != up_y.kind { continue }
          is_linked = up_x.parent == up_y.parent and a.branch != b.branch
          if (x, y) == (first, second)
              and (is_linked or are_one(up_x.parent, up_y.parent))
              and real_names_agree(a.name, b.name) {
            return true
          }

          if (up_x.parent, up_y.parent) == (first, second) and are_one(x, y) { return true }
        }
      }
    }
  }

  false
}

test "each merge has evidence that came before it, and there are no other merges" (seed: u32) {
  with_random_editions(seed, edition => {
    register = edition.register
    all = register.entries()
    var labels = List.filled_by(all.size, at => at)
    for merge in register.groups.merges {
      expect if merge.evidence == :answer {
        edition.answers.same.has((merge.first, merge.second))
      } else {
        has_evidence(all, merge.first, merge.second, (x, y) => x != y and labels[x] == labels[y])
      }

      labels =
        labels.map(label => if label == labels[merge.second] { labels[merge.first] } else { label })
    }

    for x in 0..all.size {
      for y in 0..x {
        expect (labels[x] == labels[y]) == (register.person_of[x] == register.person_of[y])
      }
    }
  })
}

test "entries with evidence are merged or queried, unless a branch or an answer has both people" (
  seed: u32,
) {
  with_random_editions(seed, edition => {
    all = edition.register.entries()
    person_of = edition.register.person_of
    branches_of =
      edition.register.people.map(person => Set.of(person.entries.map(at => all[at].branch)))
    for x in 0..all.size {
      for y in 0..x {
        if branches_of[person_of[x]].has_any(branches_of[person_of[y]]) { continue }
        if are_answered_different(edition.answers.different, person_of, x, y) { continue }
        if not has_evidence(all, x, y, (a, b) => a != b and person_of[a] == person_of[b]) {
          continue
        }

        expect edition.doubts.count(
          doubt => Set.of([person_of[doubt.first], person_of[doubt.second]])
            == Set.of([person_of[x], person_of[y]])
        ) == 1
      }
    }
  })
}

test "no two entries of one person contradict each other" (seed: u32) {
  with_random_editions(seed, edition => {
    all = edition.register.entries()
    answered = labels_from(all.size, edition.answers.same.keys())
    for person in edition.register.people {
      for at, x in person.entries {
        for y in person.entries[..at] {
          expect all[x].branch != all[y].branch or answered[x] == answered[y]
          expect contradictions(all, x, y) == []
        }
      }
    }
  })
}

test "no merge joins lines that diverge, and any that come to diverge are asked about" (seed: u32) {
  with_random_editions(seed, edition => {
    all = edition.register.entries()
    merges = edition.register.groups.merges
    person_of = edition.register.person_of
    for at, merge in merges {
      expect merge.evidence == :answer
        or not lines_diverge(all, labels_after(all.size, merges[..at]), merge.first, merge.second)
      expect not lines_diverge(all, labels_after(all.size, merges), merge.first, merge.second)
        or queries.find(edition).any(
          query => query.question is :several_parents(_, _)
            and person_of[query.entry] == person_of[merge.first]
        )
    }
  })
}

// Whether nothing says that these two entries' people are different.
fn can_be_one(edition: Edition, labels: [Size], first: Size, second: Size) -> Bool {
  all = edition.register.entries()
  entry_pairs(labels, first, second).all(((x, y)) => all[x].branch != all[y].branch)
    and nothing_tells_apart(edition, labels, first, second)
}

// The same, even if one branch lists both.
fn nothing_tells_apart(edition: Edition, labels: [Size], first: Size, second: Size) -> Bool {
  all = edition.register.entries()
  entry_pairs(labels, first, second).all(((x, y)) => contradictions(all, x, y) == [])
    and not are_answered_different(edition.answers.different, labels, first, second)
    and not lines_diverge(all, labels, first, second)
    and not ancestors(all, labels, labels[first]).has(labels[second])
    and not ancestors(all, labels, labels[second]).has(labels[first])
}

fn entry_pairs(labels: [Size], first: Size, second: Size) -> List<(Size, Size)> {
  everyone = List.filled_by(labels.size, at => Size(at))
  theirs = everyone.filter(at => labels[at] == labels[second])
  everyone.filter(at => labels[at] == labels[first]).flat_map(x => theirs.map(y => (x, y)))
}

// README.md's rule for rivals: one of the two also fits someone who can't be the other.
fn has_rival(edition: Edition, labels: [Size], first: Size, second: Size) -> Bool {
  all = edition.register.entries()
  [(first, second), (second, first)].any(((one, other)) => Set.of(labels).any(rival => {
    rival != labels[other]
      and entry_pairs(labels, one, rival)
        .any(((x, y)) => has_evidence(all, x, y, (a, b) => a != b and labels[a] == labels[b]))
      and can_be_one(edition, labels, one, rival)
      and not can_be_one(edition, labels, other, rival)
  }))
}

test "no merge has a rival when it's made, and a rival that's given as a reason is there" (
  seed: u32,
) {
  with_random_editions(seed, edition => {
    all = edition.register.entries()
    merges = edition.register.groups.merges
    for at, merge in merges {
      expect merge.evidence == :answer
        or not has_rival(edition, labels_after(all.size, merges[..at]), merge.first, merge.second)
    }

    for doubt in edition.doubts.filter(doubt => doubt.reason == :rival) {
      expect has_rival(edition, labels_after(all.size, merges), doubt.first, doubt.second)
    }
  })
}

test "two children of one parent are asked about, unless something tells them apart" (seed: u32) {
  with_random_editions(seed, edition => {
    all = edition.register.entries()
    person_of = edition.register.person_of
    asked = queries.find(edition).flat_map(query => {
      others: List<Size> = match query.question {
        :same_person(other, _) => [other]
        :other_script(siblings) => siblings
        else => []
      }

      others.map(other => Set.of([person_of[query.entry], person_of[other]]))
    })

    parents = all.map(entry => Set.of(entry.parents.map(link => person_of[link.parent])))
    for x in 0..all.size {
      for y in 0..x {
        if parents[x].has_any(parents[y]) and can_be_one(edition, person_of, x, y) {
          expect asked.has(Set.of([person_of[x], person_of[y]]))
        }
      }
    }
  })
}

// The branches that are asked whether these two entries' people are one, once for each query.
fn asked_if_one(edition: Edition, asked: [Query], first: Size, second: Size) -> List<Text> {
  person_of = edition.register.person_of
  asked
    .filter(
      query => query.question is :same_person(other, _)
        and Set.of([person_of[query.entry], person_of[other]])
          == Set.of([person_of[first], person_of[second]])
    )
    .map(query => copy edition.register.entries()[query.entry].branch)
    .sorted()
}

fn branches_listing(all: [Entry], labels: [Size], first: Size, second: Size) -> List<Text> {
  [first, second]
    .flat_map(at => Set.of(with_label(all, labels, at).map(entry => copy entry.branch)).keys())
    .sorted()
}

test "each branch is asked once about children who are apart only for want of a name" (seed: u32) {
  with_random_editions(seed, edition => {
    all = edition.register.entries()
    person_of = edition.register.person_of
    asked = queries.find(edition)
    links = all.map(entry => Set.of(entry.parents.map(link => (link.kind, person_of[link.parent]))))
    for x in 0..all.size {
      for y in 0..x {
        if links[x].has_any(links[y])
            and names_agree(all[x].name, all[y].name)
            and can_be_one(edition, person_of, x, y)
            and not entry_pairs(person_of, x, y).any(
              ((a, b)) => has_evidence(all, a, b, (c, d) => c != d and person_of[c] == person_of[d])
            ) {
          expect asked_if_one(edition, asked, x, y) == branches_listing(all, person_of, x, y)
        }
      }
    }
  })
}

// Whether the two people have a birth parent and a day of birth in common, but names that disagree.
fn are_born_alike(all: [Entry], labels: [Size], first: Size, second: Size) -> Bool {
  pairs = entry_pairs(labels, first, second).map(((x, y)) => (copy all[x], copy all[y]))
  pairs.any(((a, b)) => names_disagree(a.name, b.name))
    and pairs.any(((a, b)) => a.born?.day is not none and a.born == b.born)
    and pairs.any(
      ((a, b)) => birth_parent(a) is some(x)
        and birth_parent(b) is some(y)
        and labels[x] == labels[y]
    )
}

fn birth_parent(entry: Entry) -> Size? {
  entry.parents.first_where(link => link.kind == :birth)?.parent
}

test "each branch is asked once about people born alike under different names, unless they're twins" (
  seed: u32,
) {
  with_random_editions(seed, edition => {
    all = edition.register.entries()
    person_of = edition.register.person_of
    asked = queries.find(edition)
    for at, ours in edition.register.people {
      for theirs in edition.register.people[..at] {
        (x, y) = (ours.entries[0], theirs.entries[0])
        branches = branches_listing(all, person_of, x, y)
        if are_born_alike(all, person_of, x, y) {
          are_twins = Set.of(branches).size < branches.size
          are_different = are_answered_different(edition.answers.different, person_of, x, y)
          expect asked_if_one(edition, asked, x, y)
            == if are_twins or are_different { [] } else { branches }
        }
      }
    }
  })
}

// The people whom this entry's person has as parents of these kinds.
fn parents_by(all: [Entry], labels: [Size], entry: Size, kinds: [Kind]) -> Set<Size> {
  links = with_label(all, labels, entry).flat_map(own => own.parents)
  Set.of(links.filter(link => kinds.has(link.kind)).map(link => labels[link.parent]))
}

// README.md's rule for a possible adoption.
fn may_be_adoption(edition: Edition, born: Size, adopted: Size) -> Bool {
  all = edition.register.entries()
  person_of = edition.register.person_of
  ours = parents_by(all, person_of, born, [:birth])
  theirs = parents_by(all, person_of, adopted, [:adoptive])
  if ours.is_empty() or not parents_by(all, person_of, born, [:adoptive]).is_empty() {
    return false
  }

  if theirs.is_empty() or not parents_by(all, person_of, adopted, [:birth]).is_empty() {
    return false
  }

  above = [ours, theirs].map(
    parents => Set.of(
      parents.keys().flat_map(
        parent => parents_by(all, person_of, edition.register.people[parent].entries[0], Kind.all)
          .keys()
      )
    )
  )
  pairs = entry_pairs(person_of, born, adopted)
  pairs.any(((x, y)) => real_names_agree(all[x].name, all[y].name))
    and nothing_tells_apart(edition, person_of, born, adopted)
    and (above[0].has_any(above[1])
      or pairs.any(((x, y)) => all[x].born is not none and all[x].born?.year == all[y].born?.year))
}

// README.md's rule for a child whom this branch may have listed twice, in two spellings.
fn may_be_respelled(edition: Edition, branch: Str, first: Size, second: Size) -> Bool {
  all = edition.register.entries()
  person_of = edition.register.person_of
  pairs = entry_pairs(person_of, first, second).map(((x, y)) => (copy all[x], copy all[y]))
  sound_alike = pairs.any(
    ((a, b)) => tidied(a.name.hangul) is some(x)
      and tidied(b.name.hangul) is some(y)
      and x != y
      and sound_of(x) == sound_of(y)
  )
  parents_by(all, person_of, first, Kind.all).has_any(parents_by(all, person_of, second, Kind.all))
    and pairs.any(
      ((a, b)) => a.branch == branch and b.branch == branch and not names_agree(a.name, b.name)
    )
    and nothing_tells_apart(edition, person_of, first, second)
    and (sound_alike or pairs.any(((a, b)) => a.born?.day is not none and a.born == b.born))
}

// The branches that should be asked whether two people are one, if they aren't born alike.
fn branches_to_ask(edition: Edition, asked: [Query], first: Size, second: Size) -> List<Text> {
  all = edition.register.entries()
  person_of = edition.register.person_of
  pair = Set.of([person_of[first], person_of[second]])
  everyone = Set.of(branches_listing(all, person_of, first, second)).keys()
  doubt = edition.doubts.first_where(
    each => Set.of([person_of[each.first], person_of[each.second]]) == pair
  )
  if doubt is some(found) {
    return everyone.filter(
      branch => found.reason == :unnamed
        or [found.first, found.second].any(at => all[at].branch == branch)
    )
  }

  is_asked_for_script = asked.any(
    query => query.question is :other_script(siblings)
      and siblings.any(other => Set.of([person_of[query.entry], person_of[other]]) == pair)
  )
  if is_asked_for_script { return [] }
  if may_be_adoption(edition, first, second) or may_be_adoption(edition, second, first) {
    return everyone
  }

  everyone.filter(branch => may_be_respelled(edition, branch, first, second))
}

test "whether two people are one is asked of just the right branches, once each" (seed: u32) {
  with_random_editions(seed, edition => {
    asked = queries.find(edition)
    for at, ours in edition.register.people {
      for theirs in edition.register.people[..at] {
        (x, y) = (ours.entries[0], theirs.entries[0])
        if are_born_alike(edition.register.entries(), edition.register.person_of, x, y) { continue }

        expect asked_if_one(edition, asked, x, y) == branches_to_ask(edition, asked, x, y)
      }
    }
  })
}

test "a contradiction or a loop that's given as a reason is really there" (seed: u32) {
  with_random_editions(seed, edition => {
    register = edition.register
    for doubt in edition.doubts {
      x = register.person_of[doubt.first]
      y = register.person_of[doubt.second]
      if doubt.reason is :conflict(conflict) {
        expect contradictions(register.entries(), doubt.first, doubt.second).has(conflict)
      }

      if doubt.reason == :ancestors_differ {
        labels = labels_after(register.entries().size, register.groups.merges)
        expect lines_diverge(register.entries(), labels, doubt.first, doubt.second)
      }

      if doubt.reason == :own_ancestor {
        expect ancestors(register.entries(), register.person_of, x).has(y)
          or ancestors(register.entries(), register.person_of, y).has(x)
      }
    }
  })
}

// The other tests would pass on submissions in which nothing happens.
test "the random submissions have every kind of evidence, and every reason for doubt" {
  var seen = Set<Text>()
  for seed in 0..60 {
    with_random_editions(u32(seed), edition => {
      all = edition.register.entries()
      for merge in edition.register.groups.merges {
        seen.add("{merge.evidence}".cut('(').0)
        if merge.evidence == :parent
            and all[merge.first].parents.any(link => all[merge.second].parents.has(link)) {
          seen.add("linked parent")
        }
      }

      for doubt in edition.doubts { seen.add("{doubt.reason}") }
    })
  }

  expect seen.keys().sorted() == [
    "ancestors_differ", "answer", "birth_date", "child", "conflict(birth_dates)",
    "conflict(death_before_birth)", "conflict(death_dates)", "conflict(names)",
    "conflict(parents(adoptive))", "conflict(parents(birth))", "conflict(sex)", "death_date",
    "founder", "kind_of_link", "linked parent", "listed_twice", "own_ancestor", "parent", "rival",
    "unnamed", "years",
  ]
}

test "the random submissions raise every kind of query" {
  var seen = Set<Text>()
  for seed in 0..60 {
    with_random_editions(u32(seed), edition => {
      for query in queries.find(edition) {
        seen.add(match query.question {
          :same_person(_, :born_alike) => "born_alike"
          :same_person(_, :adoption(_, _)) => "adoption"
          :same_person(other, :listed_twice)
            if edition.doubts.all(doubt => doubt.second != other) => "respelled"
          else => "{query.question}".cut('(').0
        })
      }
    })
  }

  expect seen.keys().sorted() == [
    "above_founder", "adoption", "birth_and_adoption", "born_alike", "born_before_parent",
    "departs_from_table", "died_before_birth", "generation_differs", "line_disputed",
    "line_undeclared", "other_script", "parent_missing", "respelled", "same_person",
    "several_parents", "unconnected",
  ]
}

test "nobody is their own ancestor, and a missing generation is always asked about" (seed: u32) {
  with_random_editions(seed, edition => {
    register = edition.register
    asked = queries.find(edition)
      .filter(
        query => query.question is :unconnected(_)
          | :above_founder
          | :parent_missing(_)
          | :line_undeclared
          | :line_disputed(_)
          | :several_parents(_, _)
      )
      .map(query => register.person_of[query.entry])

    above_founder = ancestors(register.entries(), register.person_of, register.person_of[0])
    confirmed = above_founder.keys()
      .filter(person => is_confirmed(edition, register.people[person].entries[0], :ancestor))

    for person, generation in edition.generations {
      above = ancestors(register.entries(), register.person_of, person)
      expect not above.has(person)
      expect generation is not none
        or (asked + confirmed).any(other => other == person or above.has(other))
    }
  })
}

test "the top of each line is asked once, in words that fit where it stands" (seed: u32) {
  with_random_editions(seed, edition => {
    all = edition.register.entries()
    person_of = edition.register.person_of
    above_founder = ancestors(all, person_of, person_of[0])
    asked = queries.find(edition)
    for at, person in person_of {
      kinds = asked.filter(query => query.entry == at).map(query => "{query.question}")
      is_top = person != person_of[0] and ancestors(all, person_of, person).is_empty()
      expect kinds.count(kind => kind == "above_founder")
        == if is_top and above_founder.has(person) and not is_confirmed(edition, at, :ancestor) {
          1
        } else {
          0
        }

      expect kinds.count(kind => kind.starts_with("unconnected"))
        == if is_top and not above_founder.has(person) { 1 } else { 0 }
      expect not above_founder.has(person) or edition.generations[person] is none
    }
  })
}

test "an unconnected entry's namesakes are the numbered people who share a real name and could fit" (
  seed: u32,
) {
  with_random_editions(seed, edition => {
    all = edition.register.entries()
    person_of = edition.register.person_of
    for query in queries.find(edition) {
      :unconnected(namesakes) = query.question else continue
      fitting = List
        .filled_by(all.size, at => Size(at))
        .filter(
          other => edition.generation_of(other) is not none
            and real_names_agree(all[query.entry].name, all[other].name)
            and can_be_one(edition, person_of, query.entry, other)
        )
      expect namesakes.map(other => person_of[other]).sorted()
        == Set.of(fitting.map(other => person_of[other])).keys().sorted()
    }
  })
}

// The birth that the register shows for an entry's person: the first of the fullest.
fn shown_birth(all: [Entry], labels: [Size], entry: Size) -> Date? {
  births = with_label(all, labels, entry).filter_map(own => copy own.born)
  births.sorted_by(date => -date.written.count("-")).first()
}

test "a branch is asked once about each impossible order of dates, and about no other" (seed: u32) {
  with_random_editions(seed, edition => {
    all = edition.register.entries()
    person_of = edition.register.person_of
    asked = queries.find(edition)
    for at, entry in all {
      own = asked.filter(query => query.entry == at).map(query => "{query.question}")
      is_open = not is_confirmed(edition, at, :dates)
      expect own.count(question => question == "died_before_birth")
        == if is_open and is_earlier(entry.died, entry.born) { 1 } else { 0 }

      sources: List<Entry> = if birth_parent(entry) is none {
        with_label(all, person_of, at)
      } else {
        [entry]
      }

      is_too_old = sources.filter_map(birth_parent)
        .any(parent => is_earlier(entry.born, shown_birth(all, person_of, parent)))
      expect own.count(question => question.starts_with("born_before_parent"))
        == if is_open and is_too_old { 1 } else { 0 }
    }
  })
}

fn everything_written(edition: Edition) -> List<Text> {
  [register_xml.write(edition)]
    + letters.write(edition, Map(), queries.find(edition)).map(letter => letter.text)
}

test "the order of the submissions changes nothing that's written" (seed: u32) {
  with_random_input(seed, (branches, given) => {
    expect everything_written(edition_with(branches.reversed(), given))
      == everything_written(edition_with(branches, given))
  })
}

test "the order of the answers changes nothing that's written, and nor do repeats" (seed: u32) {
  with_random_input(seed, (branches, given) => {
    expect everything_written(edition_with(branches, given.reversed() + given))
      == everything_written(edition_with(branches, given))
  })
}

test "no query suggests that people who are different are one" (seed: u32) {
  with_random_editions(seed, edition => {
    for query in queries.find(edition) {
      others: List<Size> = match query.question {
        :same_person(other, _) => [other]
        :other_script(suggested) | :unconnected(suggested) => suggested
        else => []
      }

      expect not others.any(
        other => are_answered_different(
          edition.answers.different, edition.register.person_of, query.entry, other,
        )
      )
    }
  })
}

test "a confirmation changes nothing but its own queries" (seed: u32) {
  with_random_input(seed, (branches, given) => {
    edition = edition_with(branches, given)
    before = edition_with(branches, given.filter(answer => not answer.starts_with("confirm")))
    expect edition.register.people == before.register.people
    expect queries.find(edition) == queries.find(before).filter(query => match query.question {
      :departs_from_table(_) => not is_confirmed(edition, query.entry, :name)
      :died_before_birth | :born_before_parent(_) => not is_confirmed(edition, query.entry, :dates)
      :generation_differs(_, _) => not is_confirmed(edition, query.entry, :generation)
      :above_founder => not is_confirmed(edition, query.entry, :ancestor)
      else => true
    })
  })
}

test "links that are taken out of the submissions, and given as answers, change nothing else" (
  seed: u32,
) {
  var rng = random.new(seed)
  for _ in 0..10 {
    branches = families.branches(random_families.draw(edit rng).map(people => people[..]))
    var cut = List<Submission>(), given = List<Text>()
    for submission in branches {
      var people = copy submission.entries
      for edit entry in people {
        for link in copy entry.parents {
          if rng.below(2) == 0 { continue }

          parent = submission.entries[link.parent].full_id()
          given.push("link {entry.full_id()} kind={link.kind.name} parent={parent}")

          // The others stay, and so their answers are redundant.
          if rng.below(3) > 0 { entry.parents.retain(other => other != link) }
        }
      }

      cut.push(Submission.new(submission.branch, none, people))
    }

    before = edition_with(branches, [])
    after = edition_with(cut, given)
    expect after.register.people == before.register.people
      and after.generations == before.generations
      and everything_written(after)[1..] == everything_written(before)[1..]
  }
}

// README.md's reasons to refuse answers that are well formed, and quote what their entries give.
fn faults(lineage: Association, branches: [Submission], given: [Answer]) -> Set<Text> {
  var all = copy Edition.of(lineage, branches).register.entries()
  asked = Answers.of(all, given)
  _ = set_aside.withdraw(edit all, asked.set_aside)
  for (entry, link) in asked.links { all[entry].parents.push_unique(link) }

  var found = Set<Text>()
  if all.any(entry => Set.of(entry.parents.map(link => link.kind)).size < entry.parents.size) {
    found.add("two parents")
  }

  labels = labels_from(all.size, asked.same.keys())
  apart = labels_from(all.size, [])
  if asked.different.any(((x, y)) => labels[x] == labels[y]) { found.add("different") }
  for x, label in labels {
    if entry_pairs(labels, x, x).any(((a, b)) => a != b and contradictions(all, a, b) != []) {
      found.add("contradiction")
    }

    if ancestors(all, labels, label).has(label) {
      found.add(
        if apart.any(at => ancestors(all, apart, at).has(at)) { "loop of links" } else { "loop" }
      )
    }

    if with_label(all, labels, x).all(entry => entry.name.label() == "") { found.add("no name") }
  }

  if not found.is_empty() { return found }

  person_of = Edition.of(
    lineage,
    branches,
    given.filter(answer => answer.decision is not :line(_)),
  ).register.person_of
  for (entry, line) in asked.lines {
    if asked.lines.any(((at, other)) => person_of[at] == person_of[entry] and other != line) {
      found.add("both lines")
    }

    links = with_label(all, person_of, entry).flat_map(own => own.parents)
    if links.all(link => link.kind != line) { found.add("no parent") }
  }

  found
}

// Answers are added one at a time, so that most faults stand alone.
fn with_random_faults(seed: u32, check: fn(Set<Text>, Bool)) {
  var rng = random.new(seed)
  lineage = families.lineage()
  for _ in 0..10 {
    drawn = random_families.draw(edit rng)
    branches = families.branches(drawn.map(people => people[..]))
    _ = random_answers.try_each(edit rng, branches, (given, is_refused) => {
      check(faults(lineage, branches, given), is_refused)
    })
  }
}

test "answers are refused just when they have one of the faults" (seed: u32) {
  with_random_faults(seed, (found, is_refused) => { expect is_refused == not found.is_empty() })
}

test "the random answers have each fault by itself" {
  set_time_limit(120s)
  var seen = Set<Text>()
  for seed in 0..40 {
    with_random_faults(u32(seed), (found, _) => {
      if found.size == 1 { seen.add_all(found) }
    })
  }

  expect seen.keys().sorted() == [
    "both lines", "contradiction", "different", "loop", "loop of links", "no name", "no parent",
    "two parents",
  ]
}
