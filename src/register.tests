import ./families
import ./leads { Leads }
import ./matching

test "an adopted son keeps both fathers, who come before him" {
  all = families.pooled([
    "b 영호 born=1850-03-02 birth-parent=a; a 종수",
    "b 영호 born=1850-03-02 adoptive-parent=c birth-parent=a; c 종태; a 종수",
  ])

  register = Register.of(matching.group(all, Leads.new(all)))
  expect register.person_of == [2, 0, 2, 1, 0]
  expect register.people == [
    Person { entries: [1, 4] },
    Person { entries: [3] },
    Person {
      entries: [0, 2],
      parents: [Link { kind: :birth, parent: 0 }, Link { kind: :adoptive, parent: 1 }],
    },
  ]
}

test "a line is refused if the person has no parent on it, or is given the other too" {
  son = "c 영호 born=1850-03-02"
  branches: List<Text> = ["{son} birth-parent=f", "b 종태; {son} adoptive-parent=b"]
  expect families.refusal([branches[0], branches[1]], "line A/c along=adoptive") == "accepted"
  expect families.refusal([branches[0]], "line A/c along=adoptive")
    == "an answer gives A/c the adoptive line, but that person has no adoptive parent"
  expect families.refusal(
    [branches[0], branches[1]],
    "line A/c along=birth; line B/c along=adoptive",
  ) == "the answers give one person both lines: adoptive for B/c, and birth for A/c"
}
