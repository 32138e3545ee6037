import ./families
import ./leads { Leads }
import ./matching

// The generation of a son of 영호, who is described by two branches. In each, b and c are of the
// second generation, d is of the third, and e isn't connected to the founder.
fn son_of(first: Str, second: Str) -> Int? {
  trunk = "a 재문 generation=1; b 종수 birth-parent=a; c 종태 birth-parent=a; d 영수 birth-parent=b; e 만석"
  all = families.pooled([
    "{trunk}; x 영호 born=1850-03-02 {first}",
    "{trunk}; x 영호 born=1850-03-02 {second}; y 상민 birth-parent=x",
  ])

  register = Register.of(matching.group(all, Leads.new(all)))
  count(register, register.person_of[0])[register.person_of[all.size - 1]]
}

test son_of {
  "birth-parent=b", ""                                => 4
  "adoptive-parent=d", ""                             => 5
  "birth-parent=b generation=9", ""                   => 4
  "birth-parent=b", "adoptive-parent=d line=adoptive" => 5
  "birth-parent=b line=birth", "adoptive-parent=d"    => 4
  "birth-parent=e", "adoptive-parent=d line=adoptive" => 5
  "birth-parent=b", "adoptive-parent=e line=adoptive" => none
  "birth-parent=b", "adoptive-parent=c"               => 4
  "birth-parent=b", "adoptive-parent=d"               => none
  "birth-parent=b line=birth", "adoptive-parent=c line=adoptive" => 4
  "birth-parent=b line=birth", "adoptive-parent=d line=adoptive" => none
  "birth-parent=b line=adoptive", ""                  => none
  "birth-parent=b line=birth", "line=adoptive"        => none
  "generation=3", ""                                  => none
}

test "a chosen line is the one counted, whatever the entries declare" {
  trunk = "b 종수 birth-parent=f; d 영수 birth-parent=b; x 영호 born=1850-03-02"
  (line, generation) = each(("birth", 3), ("adoptive", 4))
  edition = families.answered(
    [
      "{trunk} birth-parent=b {each("", "line=birth", "line=adoptive")}",
      "{trunk} adoptive-parent=d {each("", "line=birth", "line=adoptive")}; y 상민 birth-parent=x",
    ],
    "line A/x along={line}",
  )

  expect edition.generation_of(edition.register.entries().size - 1) == generation + 1
}
