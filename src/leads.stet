// Finds the entries that might be the same person as a given one, without trying every pair.
import ./dates { Day }
import ./entries { Entry }
import ./evidence { Evidence, Match }
import ./groups { Groups }

// A fact that entries can be looked up by, together with one spelling of their name.
type Clue = founder | born(Day) | died(Day) | years(i32, i32)

table evidence_from(clue: Clue) -> Evidence {
  :founder     => :founder
  :born(_)     => :birth_date
  :died(_)     => :death_date
  :years(_, _) => :years
}

fn clues(entry: Entry) -> List<Clue> {
  var found = List<Clue>()
  if entry.stated_generation == 1 { found.push(:founder) }
  if entry.born?.exact_day() is some(day) { found.push(:born(day)) }
  if entry.died?.exact_day() is some(day) { found.push(:died(day)) }
  if entry.years() is some((born, died)) { found.push(:years(born, died)) }
  found
}

pub type Leads { by_clue: Map<(Text, Clue), List<Size>>, children: List<List<Size>> }

pub fn Leads.new(all: [Entry]) -> Leads {
  var leads = Leads { by_clue: Map(), children: List.filled(all.size, List<Size>()) }
  for at, entry in all {
    for link in entry.parents { leads.children[link.parent].push(at) }
    for spelling in entry.name.spellings() {
      for clue in clues(entry) {
        leads.by_clue.get_or_insert((spelling.key, clue), []).push(at)
      }
    }
  }

  leads
}

// Every match between this person's entries and a namesake's that has a date or a relative in
// common. The relative may be by birth for one and by adoption for the other, which isn't enough
// for a merge, but is worth a query.
pub fn Leads.for_person(self, groups: Groups, leader: Size) -> List<Match> {
  var found = List<Match>()
  for first in groups.members[leader] {
    entry = groups.entries[first]
    @each_lead(groups, first, (second, evidence) => {
      if groups.leaders[second] != leader
          and entry.name.is_shared_with(groups.entries[second].name) {
        found.push(Match { first, second, evidence })
      }
    })
  }

  found
}

fn Leads.each_lead(self, groups: Groups, at: Size, visit: fn(Size, Evidence)) {
  entry = groups.entries[at]
  for spelling in entry.name.spellings() {
    for clue in clues(entry) {
      for other in @by_clue[(spelling.key, clue)] { visit(other, evidence_from(clue)) }
    }
  }

  for link in entry.parents {
    for parent in groups.with_entry(link.parent) {
      for sibling in @children[parent] { visit(sibling, :parent) }
    }
  }

  for child in @children[at] {
    for same_child in groups.with_entry(child) {
      if same_child == child { continue }

      for link in groups.entries[same_child].parents {
        visit(link.parent, :child((child, same_child)))
      }
    }
  }
}

// The entries for this entry's parents and children.
pub fn Leads.relatives(self, groups: Groups, at: Size) -> List<Size> {
  groups.entries[at].parents.map(link => link.parent) + @children[at]
}
