// The program's rules in slow, plain code, for the tests on random input to compare it with. Much
// of this looks like the code that it checks. Keep them separate, so that one slip can't change
// both.
import ./answers { Answer, Answers, Topic }
import ./association { Association }
import ./conflicts { Conflict }
import ./dates { Date }
import ./doubts { Doubt }
import ./edition { Edition }
import ./entries { Entry, Kind, Pair, Submission }
import ./evidence { Match }
import ./names { Name, Spelling }
import ./questions { Query }
import ./set_aside

// --- Names ---

// The model goes by what was written, and knows only the names that random_families draws.
fn tidied(spelling: Spelling?) -> Text? {
  (try spelling).written.replace("\u{200b}", "").replace("\u{f99f}", "烈")
}

pub fn names_agree(a: Name, b: Name) -> Bool {
  (a.hangul is not none and tidied(a.hangul) == tidied(b.hangul))
    or (a.hanja is not none and tidied(a.hanja) == tidied(b.hanja))
}

pub fn real_names_agree(a: Name, b: Name) -> Bool {
  [(a.hangul, b.hangul), (a.hanja, b.hanja)].any(((ours, theirs)) => {
    tidied(ours) is some(word)
      and tidied(theirs) == word
      and word is not "女" | "녀" | "여" | "미상" | "未詳"
  })
}

fn names_disagree(a: Name, b: Name) -> Bool {
  [(a.hangul, b.hangul), (a.hanja, b.hanja)].any(((ours, theirs)) => {
    tidied(ours) is some(x) and tidied(theirs) is some(y) and sound_of(x) != sound_of(y)
  })
}

fn sound_of(word: Str) -> Text { word.replace("렬", "열").replace("녀", "여") }

// --- Dates ---

fn dates_disagree(first: Date?, second: Date?) -> Bool {
  (some(a), some(b)) = (first, second) else return false
  if a.calendar == b.calendar {
    return not "{a.written}-".starts_with("{b.written}-")
      and not "{b.written}-".starts_with("{a.written}-")
  }

  not solar_months(a).any(month => solar_months(b).has(month))
}

// Each year and month of the solar calendar that the date may fall in.
fn solar_months(date: Date) -> List<(Int, Int)> {
  var months = List<(Int, Int)>()
  for own in 1..=12 {
    if (date.month?.number else own) != own { continue }

    for month in own..=if date.calendar == :lunar { own + 2 } else { own } {
      months.push(if month > 12 { (date.year + 1, month - 12) } else { (date.year, month) })
    }
  }

  months
}

pub fn is_earlier(first: Date?, second: Date?) -> Bool {
  (some(a), some(b)) = (first, second) else return false
  if a.calendar == b.calendar { return dates_disagree(a, b) and a.written < b.written }

  solar_months(a).all(ours => solar_months(b).all(theirs => ours < theirs))
}

// --- People and their relatives ---

// A label for each entry, once these merges are made. Entries with one label are one person, so a
// register's `person_of` will do as labels too.
pub fn labels_after(size: Size, merges: [Match]) -> List<Size> {
  var labels = List.filled_by(size, at => Size(at))
  for merge in merges {
    labels =
      labels.map(label => if label == labels[merge.second] { labels[merge.first] } else { label })
  }

  labels
}

// Each entry's label, if only these pairs are one person.
pub fn labels_from(size: Size, same: [Pair]) -> List<Size> {
  labels_after(size, same.map(((first, second)) => Match { first, second, evidence: :answer }))
}

pub fn with_label(all: [Entry], labels: [Size], entry: Size) -> List<Entry> {
  List
    .filled_by(all.size, at => at)
    .filter(at => labels[at] == labels[entry])
    .map(at => copy all[at])
}

pub fn entry_pairs(labels: [Size], first: Size, second: Size) -> List<Pair> {
  everyone = List.filled_by(labels.size, at => Size(at))
  theirs = everyone.filter(at => labels[at] == labels[second])
  everyone.filter(at => labels[at] == labels[first]).flat_map(x => theirs.map(y => (x, y)))
}

// Whether both pairs of entries are of the same two people, in either order.
pub fn are_same_two(labels: [Size], ours: Pair, theirs: Pair) -> Bool {
  Set.of([labels[ours.0], labels[ours.1]]) == Set.of([labels[theirs.0], labels[theirs.1]])
}

pub fn birth_parent(entry: Entry) -> Size? {
  entry.parents.first_where(link => link.kind == :birth)?.parent
}

// The people whom this entry's person has as parents of these kinds.
fn parents_by(all: [Entry], labels: [Size], entry: Size, kinds: [Kind]) -> Set<Size> {
  links = with_label(all, labels, entry).flat_map(own => own.parents)
  Set.of(links.filter(link => kinds.has(link.kind)).map(link => labels[link.parent]))
}

// The people who are above this one, going by the entries' own links.
pub fn ancestors(all: [Entry], labels: [Size], person: Size) -> Set<Size> {
  var found = Set<Size>()
  for _ in all {
    for at, entry in all {
      if labels[at] != person and not found.has(labels[at]) { continue }

      for link in entry.parents { found.add(labels[link.parent]) }
    }
  }

  found
}

// The birth that the register shows for an entry's person: the first of the fullest.
pub fn shown_birth(all: [Entry], labels: [Size], entry: Size) -> Date? {
  births = with_label(all, labels, entry).filter_map(own => copy own.born)
  births.sorted_by(date => -date.written.count("-")).first()
}

// --- Merges ---

fn are_merged(labels: [Size], first: Size, second: Size) -> Bool {
  first != second and labels[first] == labels[second]
}

// README.md's rule for evidence.
pub fn has_evidence(all: [Entry], labels: [Size], first: Size, second: Size) -> Bool {
  a = all[first]
  b = all[second]
  if not names_agree(a.name, b.name) { return false }

  if a.stated_generation == 1
      and b.stated_generation == 1
      and [first, second].any(at => at == 0 or are_merged(labels, at, 0)) {
    return true
  }

  if a.born?.day is not none and a.born == b.born { return true }
  if a.died?.day is not none and a.died == b.died { return true }
  if a.born is not none
      and a.died is not none
      and a.born?.year == b.born?.year
      and a.died?.year == b.died?.year {
    return true
  }

  for x, child_x in all {
    for y, child_y in all {
      for up_x in child_x.parents {
        for up_y in child_y.parents {
          if up_x.kind != up_y.kind { continue }
          is_linked = up_x.parent == up_y.parent and a.branch != b.branch
          if (x, y) == (first, second)
              and (is_linked or are_merged(labels, up_x.parent, up_y.parent))
              and real_names_agree(a.name, b.name) {
            return true
          }

          if (up_x.parent, up_y.parent) == (first, second) and are_merged(labels, x, y) {
            return true
          }
        }
      }
    }
  }

  false
}

pub fn contradictions(all: [Entry], first: Size, second: Size) -> List<Conflict> {
  a = all[first]
  b = all[second]
  var found = List<Conflict>()
  if names_disagree(a.name, b.name) { found.push(:names) }
  if [a.sex, b.sex].has(:male) and [a.sex, b.sex].has(:female) { found.push(:sex) }
  if dates_disagree(a.born, b.born) { found.push(:birth_dates) }
  if dates_disagree(a.died, b.died) { found.push(:death_dates) }
  if is_earlier(a.died, b.born) or is_earlier(b.died, a.born) { found.push(:death_before_birth) }

  for ours in a.parents {
    theirs = b.parents.first_where(link => link.kind == ours.kind) else continue
    if names_disagree(all[ours.parent].name, all[theirs.parent].name) {
      found.push(:parents(ours.kind))
    }
  }

  found
}

// NOTES.md's rule for lines that diverge.
pub fn lines_diverge(all: [Entry], labels: [Size], first: Size, second: Size) -> Bool {
  for ours in with_label(all, labels, first).flat_map(entry => entry.parents) {
    for theirs in with_label(all, labels, second).flat_map(entry => entry.parents) {
      if ours.kind != theirs.kind or labels[ours.parent] == labels[theirs.parent] { continue }

      for a in with_label(all, labels, ours.parent) {
        for b in with_label(all, labels, theirs.parent) {
          if names_disagree(a.name, b.name) and not names_agree(a.name, b.name) { return true }
        }
      }

      if lines_diverge(all, labels, ours.parent, theirs.parent) { return true }
    }
  }

  false
}

pub fn are_answered_different(
  different: Set<Pair>,
  labels: [Size],
  first: Size,
  second: Size,
) -> Bool {
  different.any(pair => are_same_two(labels, pair, (first, second)))
}

// Whether nothing says that these two entries' people are different.
pub fn can_be_one(edition: Edition, labels: [Size], first: Size, second: Size) -> Bool {
  all = edition.register.entries()
  entry_pairs(labels, first, second).all(((x, y)) => all[x].branch != all[y].branch)
    and nothing_tells_apart(edition, labels, first, second)
}

// The same, even if one branch lists both.
fn nothing_tells_apart(edition: Edition, labels: [Size], first: Size, second: Size) -> Bool {
  all = edition.register.entries()
  entry_pairs(labels, first, second).all(((x, y)) => contradictions(all, x, y) == [])
    and not are_answered_different(edition.answers.different, labels, first, second)
    and not lines_diverge(all, labels, first, second)
    and not ancestors(all, labels, labels[first]).has(labels[second])
    and not ancestors(all, labels, labels[second]).has(labels[first])
}

// README.md's rule for rivals: one of the two also fits someone who can't be the other.
pub fn has_rival(edition: Edition, labels: [Size], first: Size, second: Size) -> Bool {
  all = edition.register.entries()
  [(first, second), (second, first)].any(((one, other)) => Set.of(labels).any(rival => {
    rival != labels[other]
      and entry_pairs(labels, one, rival).any(((x, y)) => has_evidence(all, labels, x, y))
      and can_be_one(edition, labels, one, rival)
      and not can_be_one(edition, labels, other, rival)
  }))
}

// --- Queries ---

// Whether the query names these two entries' people as possibly one.
pub fn asks_about(query: Query, labels: [Size], first: Size, second: Size) -> Bool {
  others: List<Size> = match query.question {
    :same_person(other, _) => [other]
    :other_script(siblings) => siblings
    else => []
  }

  others.any(other => are_same_two(labels, (query.entry, other), (first, second)))
}

// The branches that are asked whether these two entries' people are one, once for each query.
pub fn asked_if_one(edition: Edition, asked: [Query], first: Size, second: Size) -> List<Text> {
  person_of = edition.register.person_of
  asked
    .filter(
      query => query.question is :same_person(other, _)
        and are_same_two(person_of, (query.entry, other), (first, second))
    )
    .map(query => copy edition.register.entries()[query.entry].branch)
    .sorted()
}

pub fn branches_listing(all: [Entry], labels: [Size], first: Size, second: Size) -> List<Text> {
  [first, second]
    .flat_map(at => Set.of(with_label(all, labels, at).map(entry => copy entry.branch)).keys())
    .sorted()
}

// Whether the two people have a birth parent and a day of birth in common, but names that disagree.
pub fn are_born_alike(all: [Entry], labels: [Size], first: Size, second: Size) -> Bool {
  pairs = entry_pairs(labels, first, second).map(((x, y)) => (copy all[x], copy all[y]))
  pairs.any(((a, b)) => names_disagree(a.name, b.name))
    and pairs.any(((a, b)) => a.born?.day is not none and a.born == b.born)
    and pairs.any(
      ((a, b)) => birth_parent(a) is some(x)
        and birth_parent(b) is some(y)
        and labels[x] == labels[y]
    )
}

// README.md's rule for a possible adoption.
fn may_be_adoption(edition: Edition, born: Size, adopted: Size) -> Bool {
  all = edition.register.entries()
  person_of = edition.register.person_of
  ours = parents_by(all, person_of, born, [:birth])
  theirs = parents_by(all, person_of, adopted, [:adoptive])
  if ours.is_empty() or not parents_by(all, person_of, born, [:adoptive]).is_empty() {
    return false
  }

  if theirs.is_empty() or not parents_by(all, person_of, adopted, [:birth]).is_empty() {
    return false
  }

  above = [ours, theirs].map(
    parents => Set.of(
      parents.keys().flat_map(
        parent => parents_by(all, person_of, edition.register.people[parent].entries[0], Kind.all)
          .keys()
      )
    )
  )
  pairs = entry_pairs(person_of, born, adopted)
  pairs.any(((x, y)) => real_names_agree(all[x].name, all[y].name))
    and nothing_tells_apart(edition, person_of, born, adopted)
    and (above[0].has_any(above[1])
      or pairs.any(((x, y)) => all[x].born is not none and all[x].born?.year == all[y].born?.year))
}

// README.md's rule for a child whom this branch may have listed twice, in two spellings.
fn may_be_respelled(edition: Edition, branch: Str, first: Size, second: Size) -> Bool {
  all = edition.register.entries()
  person_of = edition.register.person_of
  pairs = entry_pairs(person_of, first, second).map(((x, y)) => (copy all[x], copy all[y]))
  sound_alike = pairs.any(
    ((a, b)) => tidied(a.name.hangul) is some(x)
      and tidied(b.name.hangul) is some(y)
      and x != y
      and sound_of(x) == sound_of(y)
  )
  parents_by(all, person_of, first, Kind.all).has_any(parents_by(all, person_of, second, Kind.all))
    and pairs.any(
      ((a, b)) => a.branch == branch and b.branch == branch and not names_agree(a.name, b.name)
    )
    and nothing_tells_apart(edition, person_of, first, second)
    and (sound_alike or pairs.any(((a, b)) => a.born?.day is not none and a.born == b.born))
}

// The branches that should be asked whether two people are one, if they aren't born alike.
pub fn branches_to_ask(
  edition: Edition,
  near_misses: [Doubt],
  asked: [Query],
  first: Size,
  second: Size,
) -> List<Text> {
  all = edition.register.entries()
  person_of = edition.register.person_of
  everyone = Set.of(branches_listing(all, person_of, first, second)).keys()
  doubt = near_misses.first_where(
    each => are_same_two(person_of, (each.first, each.second), (first, second))
  )
  if doubt is some(found) {
    return everyone.filter(
      branch => found.reason == :unnamed
        or [found.first, found.second].any(at => all[at].branch == branch)
    )
  }

  is_asked_for_script = asked.any(
    query => query.question is :other_script(_) and asks_about(query, person_of, first, second)
  )
  if is_asked_for_script { return [] }
  if may_be_adoption(edition, first, second) or may_be_adoption(edition, second, first) {
    return everyone
  }

  everyone.filter(branch => may_be_respelled(edition, branch, first, second))
}

// --- Answers ---

pub fn is_confirmed(edition: Edition, entry: Size, topic: Topic) -> Bool {
  person_of = edition.register.person_of
  edition.answers.confirmed.any(
    ((at, about)) => about == topic and person_of[at] == person_of[entry]
  )
}

// README.md's reasons to refuse answers that are well formed, and quote what their entries give.
pub fn faults(lineage: Association, branches: [Submission], given: [Answer]) -> Set<Text> {
  var all = copy Edition.of(lineage, branches).register.entries()
  asked = Answers.of(all, given)
  set_aside.withdraw(edit all, asked.set_aside)
  for (entry, link) in asked.links { all[entry].parents.push_unique(link) }

  var found = Set<Text>()
  if all.any(entry => Set.of(entry.parents.map(link => link.kind)).size < entry.parents.size) {
    found.add("two parents")
  }

  labels = labels_from(all.size, asked.same.keys())
  apart = labels_from(all.size, [])
  if asked.different.any(((x, y)) => labels[x] == labels[y]) { found.add("different") }
  for x, label in labels {
    if entry_pairs(labels, x, x).any(((a, b)) => a != b and contradictions(all, a, b) != []) {
      found.add("contradiction")
    }

    if ancestors(all, labels, label).has(label) {
      found.add(
        if apart.any(at => ancestors(all, apart, at).has(at)) { "loop of links" } else { "loop" }
      )
    }

    if with_label(all, labels, x).all(entry => entry.name.label() == "") { found.add("no name") }
  }

  if not found.is_empty() { return found }

  person_of = Edition.of(
    lineage,
    branches,
    given.filter(answer => answer.decision is not :line(_)),
  ).register.person_of
  for (entry, line) in asked.lines {
    if asked.lines.any(((at, other)) => person_of[at] == person_of[entry] and other != line) {
      found.add("both lines")
    }

    links = with_label(all, person_of, entry).flat_map(own => own.parents)
    if links.all(link => link.kind != line) { found.add("no parent") }
  }

  found
}
