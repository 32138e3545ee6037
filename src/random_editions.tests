// Runs the whole merge on random submissions that are full of namesakes and contradictions, without
// answers and with them.
import random
import ./edition { Edition }
import ./entries { Submission }
import ./families
import ./letters
import ./queries
import ./random_answers { edition_with }
import ./random_families
import ./register_xml

// `check` gets some branches, and answers that they can follow.
pub fn with_random_input(seed: u32, check: fn(List<Submission>, List<Text>)) {
  var rng = random.new(seed), answering = random.new(~seed)
  for round in 0..13 {
    drawn = if round < 10 {
      random_families.draw(edit rng)
    } else {
      random_families.draw_kin(edit rng)
    }

    branches = families.branches(drawn.map(people => people[..]))
    check(branches, [])
    check(branches, random_answers.draw_accepted(edit answering, branches))
  }
}

pub fn with_random_editions(seed: u32, check: fn(Edition)) {
  with_random_input(seed, (branches, given) => check(edition_with(branches, given)))
}

// The register, and then each letter.
pub fn everything_written(edition: Edition) -> List<Text> {
  [register_xml.write(edition)]
    + letters.write(edition, Map(), queries.find(edition)).map(letter => letter.text)
}
