// Random answers about random submissions, in families.tests' short form.
import random
import ./answers
import ./edition { Edition }
import ./entries { Entry, Submission }
import ./families

// Each of these is well formed and quotes its entry, but many can't be followed.
pub fn draw(edit rng: random.Rng, branches: [Submission]) -> List<Text> {
  all = [families.lineage().founder] + branches.flat_map(submission => submission.entries)
  List.filled_by(1 + rng.below(12), _ => draw_one(edit rng, all))
}

fn draw_one(edit rng: random.Rng, all: [Entry]) -> Text {
  at = rng.below(all.size)
  id = all[at].full_id()

  // Namesakes are the ones whom editors are asked about.
  others = all.filter(entry => entry.full_id() != id)
  namesakes = others.filter(entry => entry.name.is_shared_with(all[at].name))
  choices = if namesakes.is_empty() or rng.below(3) == 0 { others } else { namesakes }
  other = choices[rng.below(choices.size)].full_id()
  match rng.below(9) {
    0..=2 => "same {id} with={other}"
    3 => "different {id} with={other}"
    4 | 5 => "set-aside {id} {draw_quotes(edit rng, all[at])}"
    6 | 7 => "line {id} along={["birth", "adoptive"][rng.below(2)]}"
    else => "confirm {id} about={["name", "dates", "generation", "ancestor"][rng.below(4)]}"
  }
}

fn draw_quotes(edit rng: random.Rng, entry: Entry) -> Text {
  var quotes = [
    ("hangul", entry.name.hangul?.written),
    ("hanja", entry.name.hanja?.written),
    ("sex", entry.sex?.name),
    ("born", entry.born?.written),
    ("died", entry.died?.written),
  ].filter_map(((name, value)) => "{name}={(try value).replace(" ", "_")}")
  rng.shuffle(edit quotes)
  quotes[..1 + rng.below(quotes.size)].join(" ")
}

// Returns none if the answers are refused.
pub fn edition_with(branches: [Submission], given: [Text]) -> Edition? {
  read = answers.read(families.answers_xml(given.join(";")))
  Edition.of(families.lineage(), branches, read) catch _ { none }
}

// Answers that can all be followed.
pub fn draw_accepted(edit rng: random.Rng, branches: [Submission]) -> List<Text> {
  var kept = List<Text>()
  for answer in draw(edit rng, branches) {
    if edition_with(branches, kept + [answer]) is not none { kept.push(answer) }
  }

  kept
}
