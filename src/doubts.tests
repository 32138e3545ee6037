import ./families
import ./matching

// The doubts about two branches that both begin with the founder, f.
fn doubts(first: Str, second: Str) -> Text {
  all = families.pooled(["f 재문 generation=1; {first}", "f 재문 generation=1; {second}"])
  leads = Leads.new(all)
  id = all.map(entry => entry.branch + entry.id)
  find_near_misses(matching.group(all, leads), leads)
    .map(doubt => "{id[doubt.first]}-{id[doubt.second]} {doubt.reason}")
    .join(", ")
}

test doubts {
  "a 종수 birth-parent=f", "a 종수 birth-parent=f"           => ""
  "a 종수", "a 종수"                                         => ""
  "a 종수 generation=1", "a 종수 generation=1"               => ""
  "a 종수/鍾洙 birth-parent=f", "a 종수/鍾秀 birth-parent=f" => "Aa-Ba conflict(names)"
  "a 종수 born=1820 birth-parent=f", "a 종수 born=1821 birth-parent=f" => "Aa-Ba conflict(birth_dates)"
  "a 종수 birth-parent=f", "a 종수 adoptive-parent=f"        => "Aa-Ba kind_of_link"
  "a 종수 birth-parent=f; b 종수 birth-parent=f", "c 종수 birth-parent=f" => "Aa-Ab listed_twice, Aa-Bc rival, Ab-Bc rival"
}

test "brothers whom both branches tell apart raise no doubt" {
  brothers = "a 종수/鍾洙 birth-parent=f; b 종수/鍾秀 birth-parent=f"
  expect doubts(brothers, brothers) == ""
}

test "a merge that would have closed a loop is explained" {
  expect doubts(
    "a 종수 born=1820-01-02; b 영호 born=1850-03-02 birth-parent=a",
    "a 종수 born=1820-01-02 birth-parent=b; b 영호 born=1850-03-02",
  ) == "Ab-Bb own_ancestor"
}

test "unnamed children of one parent are a doubt, unless there's a better reason" {
  daughter = "a /女 birth-parent=f"
  expect doubts(daughter, daughter) == "Aa-Ba unnamed"
  expect doubts("a 순이/女 birth-parent=f", daughter) == "Aa-Ba unnamed"
  expect doubts(daughter, "a /女 adoptive-parent=f") == "Aa-Ba kind_of_link"
  expect doubts("{daughter} born=1820", "{daughter} born=1822") == "Aa-Ba conflict(birth_dates)"
}
