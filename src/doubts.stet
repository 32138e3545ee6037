// The five searches for two people who weren't merged, but may be one. A pair may come up several
// times, and pair_queries.stet decides which doubts are asked about.
import ./conflicts { Conflict }
import ./dates { Day }
import ./entries { Entry, Kind, Pair }
import ./evidence { Match }
import ./groups { Groups }
import ./leads { Leads }
import ./register { Person, Register }

pub type Reason =
  | conflict(Conflict)
  | ancestors_differ
  | listed_twice  // one branch has both, and nothing tells them apart
  | kind_of_link  // the same relative, by birth in one and by adoption in the other
  | unnamed       // the same parent, but only a word that stands in for a name
  | own_ancestor
  | rival
  | born_alike  // the same birth parent and day of birth, but names that disagree
  | adoption(birth_parent: Size, adoptive_parent: Size)  // an entry for each one's parent

// `first` and `second` are entries.
pub data Doubt { first: Size, second: Size, reason: Reason }

// Returns at most one doubt for each pair of people who have a name and something more in common,
// unless an editor has said that they're different. The search for matches has to have finished.
pub fn find_near_misses(groups: Groups, leads: Leads) -> List<Doubt> {
  var doubts = List<Doubt>()
  for leader in 0..groups.entries.size {
    later = leads.for_person(groups, leader).filter(lead => groups.leaders[lead.second] > leader)
    for _, same_pair in later.group_by(lead => groups.leaders[lead.second]) {
      best = same_pair.first_where(lead => groups.is_supported(lead))
        else same_pair.first_where(lead => is_by_same_parent(groups, lead))
        else same_pair.first_where(lead => lead.evidence != :founder)
        else same_pair[0]
      if explain(groups, best) is some(doubt) { doubts.push(doubt) }
    }
  }

  doubts
}

// Such a lead is unsupported only if the name that's shared isn't a real one.
fn is_by_same_parent(groups: Groups, lead: Match) -> Bool {
  lead.evidence == :parent and groups.have_same_parent(lead.first, lead.second)
}

fn explain(groups: Groups, lead: Match) -> Doubt? {
  Match { first, second, evidence } = lead
  if groups.answered_different(first, second) is not none { return none }

  obstacle = groups.obstacle(first, second, :double_entry)
  difference: Doubt? = match obstacle {
    some(:contradiction((ours, theirs), conflict)) => Doubt {
      first: ours,
      second: theirs,
      reason: :conflict(conflict),
    }
    some(:diverging_lines) => Doubt { first, second, reason: :ancestors_differ }
    else => none
  }

  // If one branch lists both and they differ, they're simply two people, such as brothers.
  if entries_of_one_branch(groups, first, second) is some((ours, theirs)) {
    if difference is not none { return none }

    return Doubt { first: ours, second: theirs, reason: :listed_twice }
  }

  if difference is not none { return difference }

  // Two namesakes who are numbered 1, but aren't known to be the founder, share only their name.
  if evidence == :founder and not groups.is_supported(lead) { return none }

  reason: Reason = if obstacle == :own_ancestor {
    :own_ancestor
  } else if groups.is_supported(lead) {
    :rival
  } else if is_by_same_parent(groups, lead) {
    :unnamed
  } else {
    :kind_of_link
  }

  Doubt { first, second, reason }
}

// An entry for each of the two people, from a branch that lists both. If several do, it's the last.
fn entries_of_one_branch(groups: Groups, first: Size, second: Size) -> Pair? {
  for ours in reverse groups.with_entry(first) {
    for theirs in reverse groups.with_entry(second) {
      if groups.entries[ours].branch == groups.entries[theirs].branch { return (ours, theirs) }
    }
  }

  none
}

// The people who have a birth parent and a day of birth in common, but names that disagree, as
// variant forms of a hanja do.
pub fn find_born_alike(groups: Groups) -> List<Doubt> {
  var doubts = List<Doubt>()
  for _, people in people_by_birth(groups) {
    for at, later in people {
      doubts.extend(people[..at].filter_map(earlier => doubt_about_names(groups, earlier, later)))
    }
  }

  doubts
}

// Leaders, by their birth parent's leader and their day of birth, which different entries may give.
fn people_by_birth(groups: Groups) -> Map<(Size, Day), List<Size>> {
  var people = Map<(Size, Day), List<Size>>()
  for leader, members in groups.members {
    days = Set.of(members.filter_map(at => groups.entries[at].born?.exact_day()))
    parents =
      Set.of(members.filter_map(at => groups.leaders[try groups.entries[at].parent(:birth)]))
    for parent in parents {
      for day in days { people.get_or_insert((parent, day), []).push(leader) }
    }
  }

  people
}

// Returns none if one branch lists both people, since then they're twins, or if an editor has said
// that they're different.
fn doubt_about_names(groups: Groups, our_leader: Size, their_leader: Size) -> Doubt? {
  if groups.answered_different(our_leader, their_leader) is not none { return none }

  var doubt: Doubt? = none
  for first in groups.members[our_leader] {
    for second in groups.members[their_leader] {
      ours = groups.entries[first]
      theirs = groups.entries[second]
      if ours.branch == theirs.branch { return none }
      if doubt is none and ours.name.differs_from(theirs.name) {
        doubt = Doubt { first, second, reason: :born_alike }
      }
    }
  }

  doubt
}

// An entry that gives only one script, and an entry for each sibling who may be the same person.
pub data ScriptDoubt { entry: Size, siblings: List<Size> }

// Two children of one parent may be one person without sharing a name, if one branch gives only
// hangul and another only hanja, or one writes 렬 and another 열.
pub fn find_other_scripts(register: Register) -> List<ScriptDoubt> {
  all = register.entries()
  var doubts = List<ScriptDoubt>()
  for _, child_entries in children_by_parent(register) {
    children = child_entries.group_by(entry => register.person_of[entry]).values()
    for ours in children {
      entry = ours.first_where(at => all[at].name.hangul is none or all[at].name.hanja is none)
        else continue
      siblings = children
        .filter(
          theirs => register.groups.could_merge(entry, theirs[0])
            and not share_a_name(all, ours, theirs)
        )
        .map(theirs => theirs[0])
      if not siblings.is_empty() { doubts.push(ScriptDoubt { entry, siblings }) }
    }
  }

  doubts
}

// For each person, the entries that give them as a parent of either kind.
fn children_by_parent(register: Register) -> Map<Size, List<Size>> {
  var children = Map<Size, List<Size>>()
  for at, entry in register.entries() {
    for link in entry.parents {
      children.get_or_insert(register.person_of[link.parent], []).push(at)
    }
  }

  children
}

fn share_a_name(all: [Entry], ours: [Size], theirs: [Size]) -> Bool {
  ours.any(first => theirs.any(second => all[first].name.is_shared_with(all[second].name)))
}

// What two namesakes need in common for an adoption to be likely. A grandparent is a person.
type Sign = year_of_birth(i32) | grandparent(Size)

// The namesakes who may be one adopted child, if each family recorded only its own link.
pub fn find_adoptions(register: Register) -> List<Doubt> {
  var adopted = Map<(Text, Sign), List<Size>>()
  for at, person in register.people {
    if not has_only(person, :adoptive) { continue }

    for key in names_with_signs(register, person) { adopted.get_or_insert(key, []).push(at) }
  }

  if adopted.is_empty() { return [] }

  var doubts = List<Doubt>()
  for person in register.people {
    if not has_only(person, :birth) { continue }

    others = names_with_signs(register, person).flat_map(key => adopted.get(key) else [])
    doubts.extend(
      Set.of(others).filter_map(at => doubt_about_adoption(register, person, register.people[at]))
    )
  }

  doubts
}

fn has_only(person: Person, kind: Kind) -> Bool {
  not person.parents.is_empty() and person.parents.all(link => link.kind == kind)
}

// Each spelling of the person's real name, with each of their signs.
fn names_with_signs(register: Register, person: Person) -> List<(Text, Sign)> {
  var spellings = Set<Text>(), signs = Set<Sign>()
  for at in person.entries {
    entry = register.entries()[at]
    for spelling in entry.name.real_spellings() { spellings.add(spelling.key) }
    if entry.born is some(born) { signs.add(:year_of_birth(born.year)) }
  }

  for link in person.parents {
    for parent in parents_of(register, link.parent) { signs.add(:grandparent(parent)) }
  }

  spellings.keys().flat_map(key => signs.map(sign => (key, sign)))
}

fn parents_of(register: Register, person: Size) -> List<Size> {
  register.people[person].parents.map(link => link.parent)
}

// The two people have to have a sign in common.
fn doubt_about_adoption(register: Register, born: Person, adopted: Person) -> Doubt? {
  all = register.entries()
  (first, second) = try pairs(born.entries, adopted.entries)
    .first_where(((ours, theirs)) => all[ours].name.shares_real_name_with(all[theirs].name))
  if register.groups.obstacle(first, second, :double_entry) is not none { return none }

  // Either may have several parents, if the branches dispute them.
  parents = pairs(parent_entries(register, born), parent_entries(register, adopted))
  (by_birth, by_adoption) =
    parents.first_where(pair => are_siblings(register, pair)) else parents[0]
  Doubt { first, second, reason: :adoption(by_birth, by_adoption) }
}

// The first entry of each of the person's parents.
fn parent_entries(register: Register, person: Person) -> List<Size> {
  person.parents.map(link => register.people[link.parent].entries[0])
}

fn are_siblings(register: Register, pair: Pair) -> Bool {
  theirs = parents_of(register, register.person_of[pair.1])
  parents_of(register, register.person_of[pair.0]).any(parent => theirs.has(parent))
}

// What two siblings who share no spelling need in common to be asked about.
type Likeness = sound(List<Char>) | born(Day)

// The children whom one branch may have listed twice under one parent, in two spellings.
pub fn find_respelled(register: Register) -> List<Doubt> {
  var siblings = Map<(Size, Likeness), List<Size>>()
  for at, person in register.people {
    for likeness in likenesses(register, person) {
      for parent in Set.of(parents_of(register, at)) {
        siblings.get_or_insert((parent, likeness), []).push(at)
      }
    }
  }

  var doubts = List<Doubt>()
  for _, alike in siblings {
    for at, later in alike {
      doubts.extend(
        alike[..at].flat_map(earlier => doubts_about_spellings(register, earlier, later))
      )
    }
  }

  doubts
}

fn likenesses(register: Register, person: Person) -> Set<Likeness> {
  var found = Set<Likeness>()
  for at in person.entries {
    entry = register.entries()[at]
    if entry.name.hangul is some(hangul) { found.add(:sound(hangul.sound())) }
    if entry.born?.exact_day() is some(day) { found.add(:born(day)) }
  }

  found
}

// Returns a doubt for each branch that lists both people, with no spelling in common. Another
// branch's entries may give the hangul or the day.
fn doubts_about_spellings(register: Register, ours: Size, theirs: Size) -> List<Doubt> {
  all = register.entries()
  entry_pairs = pairs(register.people[ours].entries, register.people[theirs].entries)
  if not entry_pairs.any(((first, second)) => may_be_respelled(all[first], all[second])) {
    return []
  }

  entry_pairs
    .filter(
      ((first, second)) => all[first].branch == all[second].branch
        and not all[first].name.is_shared_with(all[second].name)
        and register.groups.obstacle(first, second, :double_entry) is none
    )
    .map(((first, second)) => Doubt { first, second, reason: :listed_twice })
}

fn may_be_respelled(first: Entry, second: Entry) -> Bool {
  (first.name.hangul is some(ours)
      and second.name.hangul is some(theirs)
      and ours.key != theirs.key
      and ours.sounds_like(theirs))
    or (first.born is some(our_birth)
      and second.born is some(their_birth)
      and our_birth.is_same_day(their_birth))
}

fn pairs(ours: [Size], theirs: [Size]) -> List<Pair> {
  ours.flat_map(first => theirs.map(second => (first, second)))
}
