import ./families
import ./queries

// The letter to the first of some branches, which each begin with the founder, f.
fn first_letter(branches: [Str], answers: Str = "") -> Text {
  edition = families.answered(branches, answers)
  editors = Map<Text, Text?>.of_pairs([("A", "한영수"), ("B", none)])
  letters = write(edition, editors, queries.find(edition))
  letters.first_where(letter => letter.branch == "A")?.text else panic("every branch has a letter")
}

test "a branch with no queries is thanked" {
  expect first_letter(["a 종수 birth-parent=f"]) == """
    Dear 한영수,

    Thank you for the records of A, and for your help with the new register of 해솔 한씨. We have no questions about them.

    With respect and thanks,
    The compilers of the register

    """
}

// Whether the first branch's letter has these words.
fn says(first: Str, second: Str, words: Str) -> Bool {
  first_letter([first, second]).contains(words)
}

test "each side of a conflict is given to the right branch" {
  (ours, theirs, words) = each(
    ("/鍾洙", "/鍾秀", "name is 종수(鍾洙) in your records and 종수(鍾秀) in theirs"),
    (" sex=male", " sex=female", "sex is male in your records and female in theirs"),
    (" born=1820", " born=1821", "date of birth is 1820 in your records and 1821 in theirs"),
    (
      " died=1880",
      " died=lunar_1881",
      "date of death is 1880 in your records and lunar 1881 in theirs",
    ),
    (" died=1820", " born=1825", "was born (died 1820 in your records, and born 1825 in theirs)"),
  )

  expect says("a 종수{ours} birth-parent=f", "a 종수{theirs} birth-parent=f", words)
}

test "a question names the people and the lines that it's about" {
  son = "c 영호 born=1850-03-02"
  expect says(
    "a 종수; {son} birth-parent=a",
    "a 종태; {son} birth-parent=a",
    "birth parent is 종수 in your records and 종태 in theirs",
  )
  expect says(
    "a 종수; {son} birth-parent=a",
    "a /鍾洙; {son} birth-parent=a",
    "one birth parent: 종수 [your a] and 鍾洙 [B a].",
  )
  expect says(
    "{son} line=birth",
    "{son} line=adoptive",
    "the birth line, and 영호 [B c] along the adoptive line.",
  )
  expect says(
    "{son} line=adoptive",
    son,
    "the adoptive parent in the records. Could you tell us who that was? Until then",
  )
  expect says(
    "a 종수 birth-parent=f",
    "a /鍾洙 birth-parent=f",
    "children include 鍾洙 [B a]. We could not",
  )
  expect says("x 종수", "a 종수 birth-parent=f", "The name is shared by 종수 [B a], but")
  expect says(
    "a 영수 birth-parent=f",
    son,
    "has 종(鍾) as the first syllable. The name does have the syllable of generation 3.",
  )
}

test "a query about lines that diverge names the ancestors" {
  below = "b 영호 birth-parent=a; c 상민 born=1880-03-02 birth-parent=b"
  expect says(
    "a 종수; {below}",
    "a 종태; {below}",
    "has 종수 [your a] where the other has 종태 [B a].",
  )
}

test "a long list of descendants is cut short" {
  sons = List.filled_by(7, at => "s{at} 영{at} generation=4 birth-parent=a").join(";")
  expect first_letter(["a 종수 generation=3 birth-parent=f; {sons}"]).contains(
    "we reach 2. The same difference carries down to 영0 [your s0], 영1 [your s1], 영2 [your s2], 영3 [your s3], 영4 [your s4] and 2 others."
  )
}

test "a branch whose first generation wasn't matched is told who the founder is" {
  words = "gives generation 1, but we could not match it with 재문(在文) [association founder]."
  expect says("a 종수 generation=1", "a 종수 generation=1", words)
  expect not says("a 종수 generation=2", "a 종수 generation=1", words)
}

test "a query about unnamed children says why they're apart" {
  expect says(
    "a /女 birth-parent=f",
    "a /女 birth-parent=f",
    "the same person as 女 [B a], but a parent in common is not enough to go on, where a word stands in for the name.",
  )
}

test "an unconnected daughter's namesakes are only those who share a real name" {
  daughters = "a /女 birth-parent=f; b 순이/女 birth-parent=f"
  expect not says("x /女", daughters, "The name is shared")
  expect says("x 순이/女", daughters, "The name is shared by 순이(女) [B b], but")
}

test "a son whose name each branch writes with another form of a hanja is asked about" {
  facts = "born=1815-03-02 birth-parent=f"
  expect says("a /鍾泰 {facts}", "a /鐘泰 {facts}", "This may be the same person as 鐘泰 [B a]")
  expect says("a /鐘泰 {facts}", "a /鍾泰 {facts}", "This may be the same person as 鍾泰 [B a]")
}

test "a query about an adoption names both parents, by the branch's own entries if it has them" {
  born = "a 종태 birth-parent=f; c 영호 birth-parent=a"
  adopted = "b 종민 birth-parent=f; d 영호 adoptive-parent=b"
  expect says(
    born,
    adopted,
    "the same person as 영호 [B d], but one has 종태 [your a] as the birth parent, and the other has 종민 [B b] as the adoptive parent. This may be an adoption,",
  )

  edition = families.answered([adopted, "{born}; {adopted}"], "")
  expect write(edition, Map(), queries.find(edition)).any(
    letter => letter.branch == "B"
      and letter.text.contains(
        "1. 영호 [your c]\nThis may be the same person as 영호 [your d], but one has 종태 [your a] as the birth parent, and the other has 종민 [your b] as"
      )
  )
}

test "of several birth parents, a query about an adoption names the adoptive parent's brother" {
  son = "c 영호 died=1900-01-02 birth-parent=a"
  expect first_letter([
    "a /萬洙; {son}",
    "a 종태 birth-parent=f; {son}",
    "b 종민 birth-parent=f; d 영호 adoptive-parent=b",
  ]).contains("one has 종태 [B a] as the birth parent, and the other has 종민 [C b] as")
}

test "a query about dates that can't both be right quotes them" {
  letter =
    first_letter(["a 종수 born=1790 birth-parent=f; b 영호 born=1715 died=1700 birth-parent=a"])
  expect letter.contains("your advice on 2 points")
  expect letter.contains("the date of death as 1700, which is before the date of birth, 1715.")
  expect letter.contains(
    "the date of birth as 1715, which is before that of the birth parent, 종수 [your a], for whom the register has 1790."
  )
}

test "the founder's father isn't asked to trace his line back to the founder" {
  edition = Edition.of(
    families.lineage(),
    families.branches(["p 만석; f 재문 generation=1 birth-parent=p"]),
  )
  [letter] = write(edition, Map(), queries.find(edition)) else panic("only A is asked")
  expect not letter.text.contains("trace this line")
  expect letter.text.contains("advice on 1 point.")
  expect letter.text.contains(
    "1. 만석 [your p]\nThe records give this person as an ancestor of the founder, 재문(在文) [association founder]. Generations are counted from the founder, so his ancestors are listed without a number. Would you kindly confirm the link?"
  )
}

test "a child of two people who are different is asked about, but not whether they're one" {
  family = "a 종수 birth-parent=f; c 영호 born=1850-03-02 birth-parent=a"
  letter = first_letter([family, family], "different A/a with=B/a")
  expect letter.contains(
    "parent: 종수 [your a] and 종수 [B a]. We have kept each link. Could you tell us which is right?"
  )
  expect not letter.contains("one person")
}

test "the founder isn't suggested again for someone who's different" {
  letter = first_letter(["a 종수 birth-parent=f"], "different A/f with=association/founder")
  expect letter.contains("could not trace this line")
    and not letter.contains("[association founder]")
}

test "a branch whose own entries dispute a line isn't asked to confer with itself" {
  twice = "a 종수 birth-parent=f; b 영호 birth-parent=f line=birth; c 영호 adoptive-parent=a line=adoptive"
  expect first_letter([twice], "same A/b with=A/c")
    .contains("along the adoptive line. Would you kindly tell us which to follow?")
}

test "an entry with no spelling left is called by its person's name" {
  expect first_letter(
    ["a 미상 generation=3 birth-parent=f", "a 종수/鍾洙 birth-parent=f"],
    "set-aside A/a hangul=미상; same A/a with=B/a",
  ).contains("1. 종수(鍾洙) [your a]\nYour entry gives generation 3")
}
