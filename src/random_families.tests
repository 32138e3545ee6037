// Random submissions that are full of namesakes and contradictions, in families.tests' short form.
import random

// The last two differ from others only in how they were typed.
const names: List<Str> = [
  "재문/在文",
  "재문",
  "종수/鍾洙",
  "종수",
  "종수",
  "/鍾洙",
  "종수/鍾秀",
  "영호",
  "종주/鍾洙",
  "종렬/鍾烈",
  "종열",
  "/女",
  "녀/女",
  "여",
  "미상/未詳",
  "종수/未詳",
  "종열/鍾\u{f99f}",
  "종\u{200b}수",
]

const births: List<Str> = [
  "", "", "", "", "", "born=1850", "born=1850-03", "born=1850-03-02", "born=1850-03-02",
  "born=1850-03-09", "born=1851-03-02", "born=lunar_1850-03-02", "born=lunar_1850-03L-02",
  "born=lunar_1848", "born=1850-06", "born=lunar_1849-12-20",
]

const deaths: List<Str> = [
  "", "", "", "", "", "died=1910", "died=1910-01-05", "died=1910-01-05", "died=lunar_1909-02L-05",
  "died=lunar_1909-02", "died=lunar_1910-01-05", "died=lunar_1911", "died=1849", "died=1850-02",
  "died=lunar_1850-01", "died=lunar_1909-11",
]

const sexes: List<Str> = ["", "", "", "sex=male", "sex=male", "sex=female"]
const generations: List<Str> = ["", "", "", "", "generation=1", "generation=3"]
const lines: List<Str> = ["", "", "", "", "line=birth", "line=adoptive"]

// The people of each branch.
pub fn draw(edit rng: random.Rng) -> List<Text> {
  // One lineage has only a few values of each fact, or its entries would seldom match.
  facts = [names, births, deaths, sexes, generations, lines].map(choices => {
    List.filled_by(2 + rng.below(5), _ => "{choices[rng.below(choices.size)]}")
  })

  List.filled_by(2 + rng.below(3), _ => draw_branch(edit rng, facts))
}

fn draw_branch(edit rng: random.Rng, facts: [List<Text>]) -> Text {
  var people = List<Text>()
  if rng.below(3) > 0 { people.push("p0 재문 generation=1") }
  for at in people.size..2 + rng.below(5) {
    var person = "p{at}"
    for choices in facts { person += " " + choices[rng.below(choices.size)] }
    if at > 0 and rng.below(4) > 0 { person += " birth-parent=p{rng.below(at)}" }
    if at > 0 and rng.below(4) == 0 { person += " adoptive-parent=p{rng.below(at)}" }
    people.push(person)
  }

  // A parent may be listed after the child.
  rng.shuffle(edit people)
  people.join(";")
}

const kin_names: List<Str> = ["종렬/鍾烈", "종렬", "종열", "/鍾烈", "종열/鍾列", "녀/女", "여"]

const kin_births: List<Str> = [
  "", "", "born=1850", "born=1850-03-02", "born=1850-03-02", "born=lunar_1850-03-02",
  "born=lunar_1849-12-20",
]

// Branches that agree on two brothers and a nephew, and give them children who are much alike.
// `draw` seldom has relatives this close.
pub fn draw_kin(edit rng: random.Rng) -> List<Text> {
  kinds: List<Str> = ["birth", "birth", "adoptive"]
  elders = """
    p0 재문 generation=1; p1 종태 birth-parent=p0; p2 종민 {kinds[rng.below(3)]}-parent=p0
    p3 영호 birth-parent=p1
    """

  facts = [kin_names, kin_births, ["", "", "died=1910-01-05"]].map(choices => {
    List.filled_by(3, _ => "{choices[rng.below(choices.size)]}")
  })

  List.filled_by(1 + rng.below(3), _ => {
    var people = "{elders}"
    for at in 4..5 + rng.below(4) {
      people += "; p{at}"
      for choices in facts { people += " " + choices[rng.below(choices.size)] }
      parent = if rng.below(4) == 0 { rng.below(at) } else { 1 + rng.below(2) }
      if rng.below(8) > 0 { people += " {kinds[rng.below(3)]}-parent=p{parent}" }
    }

    people
  })
}
