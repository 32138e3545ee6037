# Lineage Register Merger
`lineage-merge` joins branch families' XML submissions into one Korean lineage register (족보). It matches ancestors by their parents, dates and names in hangul and hanja, counts generations from the founder, and compares names with the association's table of generation syllables (항렬자). Where it isn't sure, it leaves the records as they are and writes to the branch's editor.

## Running it
Building needs Python 3.11 or later, whose `xml.etree.ElementTree` reads the files in a sandbox.

    stet build
    tmp/main --table examples/lineage.xml --out tmp/draft examples/east.xml examples/west.xml

This writes `register.xml`, and a letter for each branch in `queries/`. [examples/draft](examples/draft) has that output, for an invented family. When the editors have answered, correct the submissions and run it again with another `--out`, since a folder that has anything in it is never replaced.

It exits with 0 when the folder is written, even if there are queries, 1 for an invalid file, 2 for a wrong option or an unreadable file, and 3 if the folder can't be created. A lineage of 50,000 people in 280,000 entries takes about 10 seconds, and one five times as large takes about a minute and 1.5 GB.

## The files
The association's file names the founder, who is generation 1. A generation may have several syllables, each `first` or `last` in the given name.

```xml
<lineage name="해솔 한씨">
  <founder hangul="재문" hanja="在文" born="1790"/>
  <syllable generation="2" position="first" hangul="종" hanja="鍾"/>
</lineage>
```

Each branch sends one submission. Files may be in UTF-8, UTF-16, EUC-KR or CP949.

```xml
<submission branch="동파" editor="한미경">
  <person id="1" hangul="재문" hanja="在文" generation="1"/>
  <person id="2" hangul="종태" birth-parent="1" born="lunar 1815-03-02">
    <note>배 달내 김씨</note>
  </person>
</submission>
```

| Attribute | Meaning |
|-|-|
| `id` | Required, and unique in the file |
| `hangul`, `hanja` | The given name, without the surname. At least one is required |
| `sex` | `male` or `female` |
| `born`, `died` | `1850`, `1850-03` or `1850-03-02`, with `lunar ` in front for the lunar calendar. `lunar 1851-08L-02` is in a leap month, and `-57` is 57 BC |
| `birth-parent`, `adoptive-parent` | The id, in this file, of the parent who belongs to the lineage |
| `line` | `birth` or `adoptive`: the line along which this person's generation is counted |
| `generation` | The branch's own number, which is checked. Give the founder `1`, so that he can be matched |

The register has a `<person>` for each person, in order of generation. Its attributes are the merged facts, the counted `generation`, the declared `line` (or `disputed`), and whether the name `follows` or `departs` from the `table`. Inside are a `<parent>` for each link, each branch's `<entry>` as it was submitted, and a `<match>` with the evidence for each merge.

## When two entries are one person
They have to come from different branches, share a name in at least one script, and have one of these in common:
- a parent or a child who has already been merged, by the same kind of link
- the day of birth, the day of death, or the years of both
- being the founder

Even then they stay apart, and the editors are asked, if their names, sexes, dates or parents' names disagree, if their lines of ancestors diverge, if either also fits someone who can't be the other, or if someone would become their own ancestor.

## What's proved
These hold from the entries that were read to the register that's about to be written.
- **A shared name alone never merges two people.** Every merge has a shared name and one of the kinds of evidence above, known before that merge, and it joins nobody else.
- **Plainly different people are never merged,** even through a third entry: two from one branch, or with different hanja, different sexes, or different dates in one calendar.
- **Birth and adoptive links are all kept,** each as its own kind, and none is invented. Every entry belongs to exactly one person.
- **Generations follow the declared line.** The founder is 1. Anyone else is numbered exactly when every declared line has a parent, and the parents on those lines (all parents, if none is declared) have one generation. The number is then the next.
- **No entry's name is altered,** whatever the table says.

**Nobody becomes their own ancestor** is checked on every run. No register can hold a loop, which is proved, because the program would stop before writing one. That the matching avoids loops, and so never causes that stop, is only tested.

Also only tested are reading and writing the XML, ignoring differences in how a name was typed, the other reasons for keeping entries apart, finding the matches that should be found, the comparison with the table, the queries, and saving the folder whole or not at all. The tests include random conflicting submissions, and splitting up and rejoining an invented lineage of 50,000 people.
