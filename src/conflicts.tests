import ./families

// The conflict between the first people of two branches.
fn conflict(first: Str, second: Str) -> Conflict? {
  all = families.pooled([first, second])
  other = all.first_where(entry => entry.branch == "B") else panic("B has an entry")
  expect between(all, all[0], other) == between(all, other, all[0])
  between(all, all[0], other)
}

test conflict {
  "a 영호/永浩 sex=male born=1850 died=1910", "b 영호"                => none
  "a 영호 generation=3", "b 영호 generation=4"                        => none
  "a 영호/永浩", "b 영호/永鎬"                                        => :names
  "a 영호 sex=male", "b 영호 sex=female"                              => :sex
  "a 영호 born=1850", "b 영호 born=1851"                              => :birth_dates
  "a 영호 died=1910", "b 영호 died=1911"                              => :death_dates
  "a 영호 died=1849", "b 영호 born=1850"                              => :death_before_birth
  "a 영호 died=1850", "b 영호 born=1850-03-02"                        => none
  "a 영호 died=1850-03-02", "b 영호 born=1850-03-02"                  => none
  "a 영호 died=1850-03-01", "b 영호 born=1850-03-02"                  => :death_before_birth
  "a 영호 died=lunar_1851-08-30", "b 영호 born=lunar_1851-08L"        => :death_before_birth
  "a 영호 died=lunar_1849", "b 영호 born=1850"                        => none
  "a 영호 died=1849", "b 영호 born=lunar_1850"                        => :death_before_birth
  "a 영호 birth-parent=p; p 종수", "b 영호 birth-parent=p; p 종태"    => :parents(:birth)
  "a 영호 adoptive-parent=p; p 종수", "b 영호 adoptive-parent=p; p 종태" => :parents(:adoptive)
  "a 영호 birth-parent=p; p 종수", "b 영호 adoptive-parent=p; p 종태" => none
}
