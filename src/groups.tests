import ./evidence { Evidence }
import ./families

fn merges(first: Str, second: Str, evidence: Evidence) -> Bool {
  all = families.pooled([first, second])
  var groups = Groups.new(all)
  groups.merge(Match { first: 0, second: 1, evidence })
}

test merges {
  "a 영호 generation=1", "b 영호 generation=1", :founder                              => true
  "a 영호 generation=2", "b 영호 generation=2", :founder                              => false
  "a 영호 born=1850-03-02", "b 영호 born=1850-03-02", :birth_date                     => true
  "a 영호 born=1850-03-02", "b /永浩 born=1850-03-02", :birth_date                    => false
  "a 영호 born=1850", "b 영호 born=1850", :birth_date                                 => false
  "a 영호 died=1910-03-02", "b 영호 died=1910-03-02", :death_date                     => true
  "a 영호 born=1850 died=1910-03-02", "b 영호 born=1851 died=1910-03-02", :death_date => false
  "a 영호 born=1850 died=1910", "b 영호 born=1850-03 died=1910", :years               => true
  "a 영호 born=1850", "b 영호 born=1850", :years                                      => false
}

test "a shared name isn't enough, whatever evidence is claimed" {
  evidence =
    each(Evidence.answer, :founder, :birth_date, :death_date, :years, :parent, :child((0, 1)))
  expect not merges("a 영호/永浩", "b 영호/永浩", evidence)
}

test "a relative is evidence only after being merged" {
  family = "a 종수; b 영호 born=1850-03-02 birth-parent=a; c 상민 birth-parent=b"
  all = families.pooled([family, family])
  fathers = Match { first: 0, second: 3, evidence: :child((1, 4)) }
  sons = Match { first: 2, second: 5, evidence: :parent }
  var groups = Groups.new(all)
  expect not groups.merge(fathers) and not groups.merge(sons)
  expect groups.merge(Match { first: 4, second: 1, evidence: :birth_date })
  expect groups.merge(fathers) and groups.merge(sons) and not groups.merge(sons)
  expect groups.leaders == [0, 1, 2, 0, 1, 2]
}

test "a third entry can't join two that contradict each other" {
  all = families.pooled([
    "a 영호/永浩 generation=1",
    "b 영호 generation=1",
    "c 영호/永鎬 generation=1",
  ])
  var groups = Groups.new(all)
  expect groups.merge(Match { first: 0, second: 1, evidence: :founder })
  expect not groups.merge(Match { first: 1, second: 2, evidence: :founder })
}

test "a merge that would make someone their own ancestor is refused" {
  all = families.pooled([
    "a 종수 born=1820-01-02; b 영호 born=1850-03-02 birth-parent=a",
    "a 종수 born=1820-01-02 {each("birth", "adoptive")}-parent=b; b 영호 born=1850-03-02",
  ])

  var groups = Groups.new(all)
  expect groups.merge(Match { first: 0, second: 2, evidence: :birth_date })
  expect not groups.merge(Match { first: 1, second: 3, evidence: :birth_date })
  expect not groups.merge(Match { first: 3, second: 1, evidence: :birth_date })
}

test "a loop is seen even if it passes through three branches and both kinds of link" {
  (a, b, c) = ("a 종수 born=1820-01-02", "b 영호 born=1850-03-02", "c 상민 born=1880-05-06")
  all = families.pooled([
    "{a}; {b} {each("birth", "adoptive")}-parent=a",
    "{b}; {c} {each("birth", "adoptive")}-parent=b",
    "{c}; {a} birth-parent=d adoptive-parent=e; d 만석; e 만수 birth-parent=c",
  ])

  // Any two of the three merges are allowed.
  joins = [(1, 2), (3, 4), (5, 0)].map(((first, second)) => Match {
    first,
    second,
    evidence: :birth_date,
  })

  last = each(0..3)
  var groups = Groups.new(all)
  expect groups.merge(joins[(last + 1) % 3]) and groups.merge(joins[(last + 2) % 3])
  expect groups.obstacle(joins[last].first, joins[last].second, :matching) == :own_ancestor
    and not groups.merge(joins[last])
}

test "lines of either kind diverge at any entry of an ancestor, and that stops a merge" {
  kind = each("birth", "adoptive")
  below = "b 영호 {kind}-parent=a; c 상민 born=1880-03-02 {kind}-parent=b"
  all = families.pooled([
    "a /鍾洙 died=1890-01-02; {below}",
    "a 종태; {below}",
    "a 종수/鍾洙 died=1890-01-02",
  ])

  // Only C shows that A's grandfather isn't called 종태.
  (first, second) = each((2, 5), (5, 2))
  var groups = Groups.new(all)
  expect groups.could_merge(first, second)
  expect groups.merge(Match { first: 0, second: 6, evidence: :death_date })
  expect not groups.merge(Match { first, second, evidence: :birth_date })
}
