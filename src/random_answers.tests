// Random answers about random submissions, in families.tests' short form.
import random
import ./answers { Answer }
import ./edition { Edition }
import ./entries { Entry, Submission }
import ./families

// An answer that's well formed and quotes its entry, but often can't be followed.
fn draw_one(edit rng: random.Rng, all: [Entry]) -> Text {
  at = rng.below(all.size)
  id = all[at].full_id()

  // Namesakes are the ones whom editors are asked about.
  others = all.filter(entry => entry.full_id() != id)
  namesakes = others.filter(entry => entry.name.is_shared_with(all[at].name))
  choices = if namesakes.is_empty() or rng.below(3) == 0 { others } else { namesakes }
  other = choices[rng.below(choices.size)].full_id()
  match rng.below(12) {
    0..=2 => "same {id} with={other}"
    3 => "different {id} with={other}"
    4 | 5 => "set-aside {id} {draw_quotes(edit rng, all[at])}"
    6 | 7 => "line {id} along={["birth", "adoptive"][rng.below(2)]}"
    8..=10 =>
      "link {id} kind={["birth", "adoptive"][rng.below(2)]} parent={draw_parent(edit rng, all, at)}"
    else => "confirm {id} about={["name", "dates", "generation", "ancestor"][rng.below(4)]}"
  }
}

// This is often a namesake's parent, so that the link may lead to a match.
fn draw_parent(edit rng: random.Rng, all: [Entry], child: Size) -> Text {
  others = all.map(entry => entry.full_id()).filter(id => id != all[child].full_id())
  likely = all
    .filter(entry => entry.name.is_shared_with(all[child].name))
    .flat_map(entry => entry.parents.map(link => all[link.parent].full_id()))
    .filter(id => others.has(id))
  choices = if likely.is_empty() or rng.below(3) == 0 { others } else { likely }
  choices[rng.below(choices.size)]
}

fn draw_quotes(edit rng: random.Rng, entry: Entry) -> Text {
  var quotes = [
    ("hangul", entry.name.hangul?.written),
    ("hanja", entry.name.hanja?.written),
    ("sex", entry.sex?.name),
    ("born", entry.born?.written),
    ("died", entry.died?.written),
  ].filter_map(((name, value)) => "{name}={(try value).replace(" ", "_")}")
  rng.shuffle(edit quotes)
  quotes[..1 + rng.below(quotes.size)].join(" ")
}

// Tries each new answer with those that have been accepted so far, and returns the accepted ones.
// `check` gets each list that's tried, and whether it was refused.
pub fn try_each(
  edit rng: random.Rng,
  branches: [Submission],
  check: fn([Answer], Bool),
) -> List<Text> {
  lineage = families.lineage()
  all = entries.pool([Submission.of_founder(lineage.founder)] + branches)

  // Parsing is slow, so they're all read at once, and `by` says which is which.
  drawn = List.filled_by(1 + rng.below(16), at => "{draw_one(edit rng, all)} by={at}")
  read = Map.of(parsed(drawn), answer => (answer.by, answer))
  var kept = List<Answer>(), written = List<Text>()
  for at, text in drawn {
    tried = kept + [read["{at}"]]
    is_refused = {
      _ = Edition.of(lineage, branches, tried)
      false
    } catch _ {
      true
    }

    check(tried, is_refused)
    if is_refused { continue }

    kept = tried
    written.push(text)
  }

  written
}

// Answers that can all be followed.
pub fn draw_accepted(edit rng: random.Rng, branches: [Submission]) -> List<Text> {
  try_each(edit rng, branches, (_, _) => {})
}

fn parsed(given: [Text]) -> List<Answer> { answers.read(families.answers_xml(given.join(";"))) }

pub fn edition_with(branches: [Submission], given: [Text]) -> Edition {
  Edition.of(
    families.lineage(),
    branches,
    if given.is_empty() { [] } else { parsed(given) },
  ) catch e {
    panic("these answers were accepted before: {e.reason}")
  }
}
