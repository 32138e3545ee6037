# Lineage Register Merger
A Korean lineage association prepares each edition of its family register (족보) from its branch families' records, which overlap and sometimes disagree. `lineage-merge` joins their XML submissions into one register. It matches ancestors by their parents, dates and names in hangul and hanja, counts generations from the founder, and compares names with the association's table of generation syllables (항렬자). Where it isn't sure, it leaves the records as they are and writes a query to the branch's editor.

## Running it
Building needs Stet, and Python 3.11 or later, whose `xml.etree.ElementTree` reads the files in a sandbox. From the top of the project, this merges two branches of an invented family:

    stet build
    tmp/main --table examples/lineage.xml --out tmp/draft examples/east.xml examples/west.xml

An *entry* is one branch's record of one person, so there are fewer people than entries. The command prints:

    entries: 17
    people: 13
    without a generation: 1
    queries: 5

The new folder has `register.xml`, and a letter for each branch in `queries/`. [examples/draft](examples/draft) has a copy of it. When the editors have answered, [record their answers](#recording-the-editors-answers) and run it again with another `--out`, since a folder that has anything in it is never replaced.

| Exit code | Meaning |
|-|-|
| 0 | The folder was written, with or without queries. |
| 1 | A file is invalid, or an answer can't be followed. |
| 2 | An option is wrong or is given twice, or a file can't be read. |
| 3 | The folder can't be created. |

## The files
The association's file names the founder, who is generation 1. A generation may have several syllables, each `first` or `last` in the given name.

```xml
<lineage name="해솔 한씨">
  <founder hangul="재문" hanja="在文" born="1790"/>
  <syllable generation="2" position="first" hangul="종" hanja="鍾"/>
</lineage>
```

`<lineage>` may say `table-for="sons"` or `table-for="everyone"`, which is the default. With `sons`, a person whom any entry gives as female gets no `table` attribute in the register, and no query about the table.

Each branch sends one submission. Files may be in UTF-8, UTF-16, EUC-KR or CP949.

```xml
<submission branch="동파" editor="한미경">
  <person id="1" hangul="재문" hanja="在文" generation="1"/>
  <person id="2" hangul="종태" birth-parent="1" born="lunar 1815-03-02">
    <note>배 달내 김씨</note>
  </person>
</submission>
```

| Attribute | Meaning |
|-|-|
| `id` | Required, and unique in the file |
| `hangul`, `hanja` | The given name, without the surname. At least one is required |
| `sex` | `male` or `female` |
| `born`, `died` | `1850`, `1850-03` or `1850-03-02`, with `lunar ` in front for the lunar calendar. `lunar 1851-08L-02` is in a leap month, and `-57` is 57 BC |
| `birth-parent`, `adoptive-parent` | The id, in this file, of the parent who belongs to the lineage |
| `line` | `birth` or `adoptive`: the line along which this person's generation is counted |
| `generation` | The branch's own number, which is checked. Give the founder `1`, so that he can be matched |

The register has a `<person>` for each person, in order of generation. Its attributes are the merged facts, the counted `generation`, the declared `line` (or `disputed`), and whether the name `follows` or `departs` from the `table`. Inside are a `<parent>` for each link, each branch's `<entry>` as it was submitted, a `<match>` with the evidence for each merge, and each answer whose `entry` is one of the person's.

## When two entries are one person
Unless a [`same` answer](#recording-the-editors-answers) joins them, they have to come from different branches, share a name in at least one script, and have one of these in common:
- a parent or a child who has already been merged, by the same kind of link
- one entry as the same kind of parent, through a `link` answer
- the day of birth, the day of death, or the years of both
- being the association's founder: both are numbered 1, and one is the association's own entry, or has been merged with it

The words 女, 녀, 여, 未詳, 미상, 失傳 and 실전, as a whole spelling, stand in for a name. Any other word is a name. If two entries share no spelling but such a word, a parent in common isn't enough, though the other kinds of evidence still count.

Even with evidence, two entries stay apart if they contradict each other, by having:
- different hanja, or hangul that differs by more than the initial sound rule (렬 and 열)
- different sexes
- dates of birth, or of death, that differ in one calendar (a leap month is its own month), or that no month fits across the two calendars
- a death in one before the birth in the other
- parents of one kind whose names disagree, in the two entries that they give as that parent

They also stay apart if their lines of ancestors diverge, if either also fits a rival who can't be the other, or if someone would become their own ancestor.

Calendars aren't converted, but compared by month. A lunar month, leap or not, may fall in the solar month of the same number or either of the next two, running into the next year. A date without a month may be any month of its year. The same months decide whether one date is surely earlier. A lunar and a solar date are never the same day.

## What the editors are asked
### Whether two people are one
Five kinds of pair are asked about, unless an answer says that they're `different`. No branch is asked twice whether the same two people are one, and the kind that comes first here gives the wording. The last two kinds leave out a pair that any branch is already asked about.

1. **They share a name and some evidence, but were kept apart.** This includes a relative who is theirs by birth in one entry and by adoption in the other. The two entries' branches are asked. If all that they lack is a real name, every branch that lists either is asked. If one branch lists both, it's asked only if their records and their lines of ancestors agree.
2. **They have a birth parent and a day of birth in common, but their names disagree,** as 鍾泰 and 鐘泰 do. Each branch that lists either is asked, unless one branch lists both, as twins.
3. **Different branches give them one parent, but they share no spelling,** and nothing tells them apart. A branch that gave only one script is asked for both.
4. **They may be one adopted child,** since a family often records only its own link. The query names both parents, and goes to each branch that lists either person, even if it lists both. It misses, say, an undated son whom his father's cousin adopted, because all of these have to hold:
   - One has an adoptive parent and no birth parent, and the other a birth parent and no adoptive parent.
   - They share a name that isn't a stand-in word, nothing contradicts, and neither is the other's ancestor.
   - They have the same year of birth, in either calendar, or their two parents have a parent in common, by either kind of link.
5. **One branch lists both under one parent, with no spelling in common,** and nothing tells them apart. It's asked if their hangul differs only by the initial sound rule, as with 종렬 and 종열. It's also asked if they have no script in common, as with 종렬 and 鍾烈, but only if they have the same day of birth.

### Other queries
A branch is also asked when:
- a line doesn't reach the founder, or leads above him
- a person has two parents of one kind, or has one parent by both birth and adoption
- the line to count along is undeclared or disputed, or has no parent on it
- its own generation number differs from the one that was counted
- a name departs from the table, though a word that stands in for a name isn't compared
- an entry's death is surely before its own birth
- an entry's birth is surely before its birth parent's, as the register shows that date, though adoptive parents aren't compared

## Recording the editors' answers
In the first draft of the example, 서파's editor is asked:

> 1\. 종원(鍾元) [your w3]
> This may be the same person as 종원(鍾元) [동파 e4], but the date of birth is 1825 in your records and 1823 in theirs. We have kept them apart for now. Could you tell us whether they are one person?

He replies that 1825 was a copying slip. That goes in [a file of answers](examples/answers.xml), with the replies to the other queries. Entries are named as branch/id, including `association/founder`, and `by` is any text that says who answered.

```xml
<answers>
  <set-aside entry="서파/w3" born="1825" by="한동석"/>
  <same entry="서파/w7" with="동파/e5" by="한동석"/>
  <confirm entry="서파/w5" about="generation" by="한동석"/>
  <confirm entry="동파/e9" about="name" by="한미경"/>
</answers>
```

    tmp/main --table examples/lineage.xml --answers examples/answers.xml --out tmp/next-draft examples/east.xml examples/west.xml

[The next draft](examples/next-draft) has 11 people instead of 13, and no queries. 종원 is one man, born in 1823, and 서파's entry is still as it was written:

```xml
<person id="동파/e4" hangul="종원" hanja="鍾元" born="1823" generation="2" table="follows">
  <parent kind="birth" ref="association/founder"/>
  <entry branch="동파" id="e4" hangul="종원" hanja="鍾元" born="1823" generation="2" birth-parent="e1"/>
  <entry branch="서파" id="w3" hangul="종원" hanja="鍾元" born="1825" generation="2" birth-parent="w1"/>
  <match entry="동파/e4" with="서파/w3" evidence="parent"/>
  <set-aside entry="서파/w3" born="1825" by="한동석"/>
</person>
```

서파's editor was also asked about 민수, whose line didn't reach the founder:

> 3\. 민수 [your w7]
> We could not trace this line back to the founder, so we have not yet been able to count its generations. Could you give us this person's parent, or fuller dates? The name is shared by 민수(民洙) [동파 e5], but we never join two people on a name alone.

Suppose that he had named the father instead, 종태, whom only 동파 lists. Then this would take the place of the `<same>`:

```xml
<link entry="서파/w7" kind="birth" parent="동파/e2" by="한동석"/>
```

The entry now counts as giving that parent, so it's matched with 종태's son of that name. It's still printed as it was submitted:

```xml
<person id="동파/e5" hangul="민수" hanja="民洙" born="1843" generation="3" table="follows">
  <parent kind="birth" ref="동파/e2"/>
  <entry branch="동파" id="e5" hangul="민수" hanja="民洙" born="1843" generation="3" birth-parent="e2"/>
  <entry branch="서파" id="w7" hangul="민수" generation="3"/>
  <match entry="동파/e5" with="서파/w7" evidence="parent"/>
  <link entry="서파/w7" kind="birth" parent="동파/e2" by="한동석"/>
</person>
```

Keep adding to the one file, since a second `--answers` is refused, and give it for every later draft. The order of the answers changes nothing, and repeats are harmless. Each answer has `entry` and `by`, and the attributes in this table.

| Answer | Attributes | Meaning |
|-|-|-|
| `<set-aside>` | One or more of `hangul`, `hanja`, `sex`, `born` and `died`, quoting the entry | These count as not given: in matching, in the person's attributes, against the table and for queries. Links can't be set aside |
| `<same>` | `with`, another entry | They're one person, with the evidence `answer`. They need no shared name, may be from one branch, and aren't stopped by rivals or diverging ancestors. These merges come first, and are evidence for parents and children |
| `<different>` | `with`, another entry | They're two people, even through a third entry, and no letter asks again whether they're one. A child who's given to both is still asked about |
| `<link>` | `kind`: `birth` or `adoptive`, and `parent`, an entry of any branch or `association/founder` | The entry counts as giving that parent: in matching, for generations, for `line` answers and for queries. A link that the entry already gives is harmless |
| `<line>` | `along`: `birth` or `adoptive` | This is the person's only declared line, and the queries about which to follow stop |
| `<confirm>` | `about`: `name` (departs from the table), `dates` (impossible order), `generation` (the branch's number differs) or `ancestor` (above the founder) | That kind of query stops for all of the person's entries, and nothing else changes |

Nothing is written, and the message names the entries concerned, if:
- an answer is malformed, names an unknown entry, or pairs an entry with itself
- a quoted value isn't what the entry now gives, as after a resubmission
- a link's entry already has another entry as that kind of parent, from its submission or from another answer
- links would make someone their own ancestor
- `same` answers, alone or in a chain, would join entries that are `different`, or whose remaining facts or parents' names contradict, or would make someone their own ancestor
- an entry is left with no spelling, and `same` answers join it to none that has one
- one person is given both lines, or a line on which they have no parent

## Limits
These can leave a mistake in the register with no query:
- Answers follow ids, even after a branch renumbers its entries, so check them after a resubmission.
- Two daughters written 女 can be merged on their dates alone. A child who died can be merged with an undated brother who was given his name.
- If the association gives no dates for the founder, he can take those of a namesake whom a branch numbers 1.
- A variant hanja, such as 鐘 for 鍾, or 미상 in place of a name can put a whole line in the register twice.
- An adopted child, or one whom a branch lists in two scripts, can be there twice too, unless [a query](#whether-two-people-are-one) catches it.
- A birth isn't compared with the parent's death, or with a grandparent's birth.
- A row of the table that has only one script stops that generation's check of names written only in the other.
- One `confirm` covers every branch that lists the person, so it can hide another branch's slip.

These take extra rounds with the editors:
- A branch that writes only hangul and one that writes only hanja are joined one generation per draft.
- An adopted son who was submitted as a birth son needs a resubmission, since no answer withdraws a link.

A lineage of 50,000 people in 280,000 entries takes about 10 seconds, even with thousands of answers. One five times as large takes about a minute and 1.5 GB. A disputed or unnumbered founder, hundreds of branches, or thousands of parentless namesakes such as 長女 make a run much slower, and time grows with about the cube of the number of branches that dispute one ancestor. Unnamed children and possible adoptions are asked about in pairs, so letters get long where many branches list such children, or cousins often share a name.

## What's proved
These rules are proved of the register just before it's written. They start from the entries and answers as the program has understood them, so reading the files, looking up each answer's entries and printing the results are [only tested](#whats-only-tested). A fact that was set aside counts as not given, and a link from an answer counts as the entry's own.
- **No answer is silently overruled.** `same` entries are one person, and `different` entries are two. Someone whose line was chosen has a parent on it, and is counted along it, unless he's the founder. Only an answer chooses a line, or gives a match the evidence `answer`. That `confirm` stops its queries is only tested.
- **Just what an answer sets aside is withdrawn,** before any matching.
- **Every branch's entry is kept as it was submitted,** whatever the table or the answers say. Each belongs to exactly one person, and none is invented. The association's own entry keeps the founder's name, but that it keeps his dates is only tested.
- **A shared name alone never merges two people.** Entries are one person only through recorded matches. Each match has a `same` answer, or else a shared name and [one of the kinds of evidence above](#when-two-entries-are-one-person).
- **Relatives can't vouch for each other by their names alone.** A parent or a child is evidence only once they've been merged themselves. So a family's first merge needs the association's founder, a `same` answer, a parent in common through a `link` answer, or dates on both sides: a day, or the years of both birth and death.
- **A word that stands in for a name never merges two people on a common parent alone.** It takes a `same` answer or other evidence, such as dates or a child. This covers only the seven words listed above, so two daughters who are both written 長女 can be merged on their father.
- **Entries that contradict each other are never merged,** even through a third entry or by an answer. That covers [each contradiction above](#when-two-entries-are-one-person).
- **Only `same` answers join two entries of one branch.**
- **Nobody becomes their own ancestor,** through any mix of branches, births, adoptions, merges and answers.
- **Birth and adoptive links are all kept,** each as its own kind, whether a branch submitted it or an answer gave it. There are no other links, and only an answer links one branch's entry to another's. An answer's link is that entry's only parent of that kind, though the person's other entries may give another.
- **Generations follow the declared line.** The founder is 1. Anyone else is one generation after their parents on the declared line, or after all of their parents if no line is declared. If both lines are declared, both count. The number is left blank only if such a parent is missing or has no number, or if those parents' numbers differ.
- **A table that's for sons is never compared with a daughter's name,** if any of her entries gives her as female. That everyone else is compared is only tested.
- **The order of printing has each person once, and a date that's shown for a person comes from one of their entries,** unaltered and not set aside. The same rule holds for the spellings that are shown, but that a set-aside spelling is left out is only tested.

## What's checked on every run
The merged people are sorted, parents first, by Stet's graph library. That such an order exists is proved, but that the library always finds it is only tested. The order is checked, and the program would stop before writing a wrong one.

## What's only tested
Many tests draw random submissions and answers, and compare the result with [a slow, plain model](src/plain_model.tests) of the rules.
- **The XML and the dates are read correctly,** and every valid submission is accepted. Every hangul syllable is tried in each encoding.
- **The answers are read correctly.** The entries that they name are found, their quotes are checked, and their order changes nothing.
- **Answers are refused only for the reasons above.** A program that refused every answer would pass the proofs. Random answers are compared with the model, and one test mends slips in 1% of a large lineage's entries with 6,000 answers.
- **An answer's link has the effect of a submitted one** on the search for matches and on the letters. Random submissions give the same people and letters when their links are moved into answers, and one test rejoins a large lineage with 6,000 links, mostly between branches.
- **The text of register.xml says what was worked out.** It's read back on random conflicting submissions and answers, and every entry, name, link, generation, match and answer is checked against their XML.
- **Names are compared however they were typed.** The proofs about names take that as given, along with the splitting of a syllable into its letters and the seven words that stand in for a name. The initial sound rule is tried on all 11,172 syllables.
- **A rival, or lines of ancestors that diverge, keep entries apart.** Both are judged on what's known at the time of the merge (see NOTES.md), and each merge of the random submissions is compared with the model.
- **The matches that should be found are found.** A search that merged nobody would pass the proofs. One test splits up and rejoins an invented lineage of 50,000 people.
- **The right branches are asked whether two people are one,** and the right people are listed as namesakes. Both are compared with the model. The queries are worked out from the finished register, which that code can only read.
- **An option that's given twice is refused,** so that no file of answers is ignored.
- **Names are compared with the table, a branch's own generation numbers are checked, and the other queries are raised** as described above.
- **The folder is saved whole or not at all.**

The random submissions have sexes, both calendars, leap months, variant spellings and words that stand in for a name. Tests check that they reach every kind of evidence, every reason for keeping entries apart, and every kind of query, and that the random answers are refused for each kind of clash.
