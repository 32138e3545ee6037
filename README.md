# Lineage Register Merger
`lineage-merge` joins branch families' XML submissions into one Korean lineage register (족보). It matches ancestors by their parents, dates and names in hangul and hanja, counts generations from the founder, and compares names with the association's table of generation syllables (항렬자). Where it isn't sure, it leaves the records as they are and writes to the branch's editor.

## Running it
Building needs Python 3.11 or later, whose `xml.etree.ElementTree` reads the files in a sandbox.

    stet build
    tmp/main --table examples/lineage.xml --out tmp/draft examples/east.xml examples/west.xml

This writes `register.xml`, and a letter for each branch in `queries/`. [examples/draft](examples/draft) has that output, for an invented family. When the editors have answered, correct the submissions and run it again with another `--out`, since a folder that has anything in it is never replaced.

It exits with 0 when the folder is written, even if there are queries, 1 for an invalid file, 2 for a wrong option or an unreadable file, and 3 if the folder can't be created. A lineage of 50,000 people in 280,000 entries takes about 10 seconds, and one five times as large takes about a minute and 1.5 GB. Time grows with about the cube of the number of branches that list one disputed ancestor: 100 branches that dispute 100 ancestors also take about 10 seconds. Unnamed children of one parent are asked about in pairs, so those queries grow with the square of the branches that list them.

## The files
The association's file names the founder, who is generation 1. A generation may have several syllables, each `first` or `last` in the given name.

```xml
<lineage name="해솔 한씨">
  <founder hangul="재문" hanja="在文" born="1790"/>
  <syllable generation="2" position="first" hangul="종" hanja="鍾"/>
</lineage>
```

`<lineage>` may say `table-for="sons"` or `table-for="everyone"`, which is the default. With `sons`, a person whom any entry gives as female gets no `table` attribute in the register, and no query about the table.

Each branch sends one submission. Files may be in UTF-8, UTF-16, EUC-KR or CP949.

```xml
<submission branch="동파" editor="한미경">
  <person id="1" hangul="재문" hanja="在文" generation="1"/>
  <person id="2" hangul="종태" birth-parent="1" born="lunar 1815-03-02">
    <note>배 달내 김씨</note>
  </person>
</submission>
```

| Attribute | Meaning |
|-|-|
| `id` | Required, and unique in the file |
| `hangul`, `hanja` | The given name, without the surname. At least one is required |
| `sex` | `male` or `female` |
| `born`, `died` | `1850`, `1850-03` or `1850-03-02`, with `lunar ` in front for the lunar calendar. `lunar 1851-08L-02` is in a leap month, and `-57` is 57 BC |
| `birth-parent`, `adoptive-parent` | The id, in this file, of the parent who belongs to the lineage |
| `line` | `birth` or `adoptive`: the line along which this person's generation is counted |
| `generation` | The branch's own number, which is checked. Give the founder `1`, so that he can be matched |

The register has a `<person>` for each person, in order of generation. Its attributes are the merged facts, the counted `generation`, the declared `line` (or `disputed`), and whether the name `follows` or `departs` from the `table`. Inside are a `<parent>` for each link, each branch's `<entry>` as it was submitted, and a `<match>` with the evidence for each merge.

## When two entries are one person
They have to come from different branches, share a name in at least one script, and have one of these in common:
- a parent or a child who has already been merged, by the same kind of link
- the day of birth, the day of death, or the years of both
- being the association's founder: both are numbered 1, and one is the association's own entry, or has been merged with it

The words 女, 여, 未詳, 미상, 失傳 and 실전, as a whole spelling, stand in for a name. Any other word is a name. If two entries share no spelling but such a word, a parent in common isn't enough, and each branch is asked whether they're one person. The other kinds of evidence still count. Such a word isn't compared with the table.

Even with evidence they stay apart, and the editors are asked, if their names, sexes, dates or parents' names disagree, if one died before the other was born, if their lines of ancestors diverge, if either also fits someone who can't be the other, or if someone would become their own ancestor.

Two people who have a birth parent and a day of birth in common, but names that disagree, such as 鍾泰 and 鐘泰, stay apart too. Each branch that lists either is asked once whether they're one person, unless one branch lists both, as twins.

Calendars aren't converted, but compared by month. A lunar month, leap or not, may fall in the solar month of the same number or either of the next two, running into the next year. A date without a month may be any month of its year. A lunar and a solar date disagree when no month fits both, and the same months decide whether one is surely earlier. They're never the same day.

## Dates in an impossible order
A branch is asked if an entry's death is surely before its own birth, and if its birth is surely before its birth parent's, as the register shows that parent's date. Adoptive parents aren't compared. These queries change no merge, date or generation.

## What's proved
These hold from the entries that were read to the register that's about to be written.
- **A shared name alone never merges two people.** Two entries are one person exactly when the recorded matches join them. Each match has a shared name and one of the kinds of evidence above, which rests only on earlier matches. However many names two families share, nobody in one is merged unless one of them is the association's founder, or has a match in which each side gives a day or both years.
- **A word that stands in for a name never merges two people on a common parent alone.** A match by a parent always has a shared spelling that's a real name. An entry that has no real name, no children, neither a day nor both years, and isn't numbered 1, is merged with nobody.
- **Entries that contradict each other are never merged,** even through a third entry. That covers two from one branch, different hanja, hangul that differs by more than the initial sound rule, different sexes, different dates in one calendar (a leap month is its own month), a lunar and a solar date that no month fits, a death in one entry before the birth in the other, and parents of one kind whose names disagree.
- **Nobody becomes their own ancestor.** Each submission is checked for loops, and none with a loop passes. From there no merge makes one, through any mix of branches, births and adoptions. The test that holds such a merge back says yes only if one of the two does descend from the other.
- **Birth and adoptive links are all kept,** each as its own kind. No link or entry is invented, and every entry belongs to exactly one person.
- **Generations follow the declared line.** The founder is 1. Anyone else is numbered exactly when they have a parent, every declared line has one, and the parents on those lines (all parents, if none is declared) have one generation. The number is then the next.
- **No entry's name or date is altered,** whatever the table says.
- **A table that's for sons is never compared with a daughter's name,** if any of her entries gives her as female. That everyone else is compared, and how the result is printed and queried, is only tested.

Two parts of writing register.xml are proved as well: the order of printing has each person once, and the spellings that are chosen from a person's entries are unaltered.

## What's checked on every run
The merged people are sorted, parents first, by Stet's graph library. That such an order exists is proved, but that the library always finds it is only tested. The order is checked, and the program would stop before writing a wrong one.

## What's only tested
- **Reading the XML and the dates,** and accepting every valid submission. Every hangul syllable is tried in each encoding.
- **The text of register.xml.** It's read back on random conflicting submissions, and every entry, name, link, generation and match is checked against the submissions' XML.
- **Ignoring how a name was typed, splitting a syllable into its letters, and knowing the six words that stand in for a name.** The proofs about names take these as given. The initial sound rule is tried on all 11,172 syllables.
- **Keeping entries apart for a rival, or for lines of ancestors that diverge.** Both are judged on what's known at the time of the merge (see NOTES.md), and each merge of the random submissions is compared with a plain model.
- **Finding the matches that should be found.** A search that merged nobody would pass the proofs. One test splits up and rejoins an invented lineage of 50,000 people.
- **The comparison with the table, the queries, and saving the folder** whole or not at all.

The random submissions have sexes, both calendars, leap months, variant spellings and words that stand in for a name. Tests check that they reach every kind of evidence, every reason for keeping entries apart, and every kind of query.
