# Reviews

## 2027-01-08, at bd654c4
Tried through the built program: odd branch names, ids, notes and dates; 22 pairings of a declared and an actual encoding; files that were empty, cut short, doubled, nested, piped, or the program's own output; a file of 400,000 people; `--out` as a link, an empty folder and `.`; repeated options; and links that meet the founder, adoptions, `confirm` and namesakes. About 3,700 random sets of submissions and answers were each run in two orders. None gave a panic, lost an entry or a link, depended on the order, or left someone unnumbered without a query. The large lineage of test/large.py was run with unnamed daughters, missing links, slips, variant hanja, no generation numbers, and up to 500 branches.

### Bugs
**1. With `--answers` given twice, the first file is ignored without a word.** Branches A and B both submit the founder and `<person id="2" hangul="종태" birth-parent="1"/>`. first.xml has `<different entry="A/2" with="B/2" by="x"/>`, and second.xml has any other answer.

    tmp/main --table t.xml --answers first.xml --answers second.xml --out draft a.xml b.xml

- Right: follow both files, or exit with 2 for a wrong option. README.md says to keep one file, but a file for each round or editor is an easy mistake, and NOTES.md's rule 8 is that no answer is silently overruled.
- Seen: exit 0, no warning and no query. A/2 and B/2 are one person, and the `different` answer isn't in the register. With first.xml alone they're two. The same happens with examples/answers.xml followed by `<answers/>`: 13 people and 5 queries, in place of 11 and none. A repeated `--out` is accepted too.

**2. Unnamed daughters who lack a parent take minutes.** Branch A has the founder and 25,000 sons below him, three to a father, each with a different name and one daughter, `hanja="女"`. Branch B has 2,000 entries such as `<person id="1" hanja="女"/>`, with no parent.

- Right: about a second, for 52,000 entries and 2,000 queries. It takes 0.8 s if B's entries are called 順 instead. README.md gives 10 seconds for 280,000 entries, and warns only of unnamed children of one parent.
- Seen: 86 s. Twice as many daughters in A take over three times as long. Each of B's queries also says "The name is shared by 女 [A d0], … and" some 25,000 "others", though 女 isn't a name.
- It shows in test/large.py's lineage too, once four in five of the childless people are written 여(女). If 2% of childless people's entries lack their links, it takes 95 s, against 13 s with real names. If one of the 20 branches leaves out all its links, it takes 5½ minutes, against 49 s.

### For the owner to decide
Each of these follows README.md or NOTES.md, but could hurt a user.

Wrong with no query:
- **Two unnamed daughters are merged on dates alone.** `hanja="女" born="1850" died="1851"` in two branches is one person, if either entry lacks a parent. A common day of birth does the same, and merged three pairs of different women in the 95 s run above.
- **Daughters written 녀(女) are merged on their father alone,** since 녀 counts as a name. Two whose notes gave different husbands became one.
- **A branch's own first ancestor can become the founder.** If the association gives no date, `hangul="재문" generation="1" born="1950"` is merged with the founder 재문(在文), who is then shown as born in 1950.
- **A variant hanja can double a whole line.** If two branches give the founder's son only as 鍾泰 and 鐘泰, both born in 1815, he's listed twice, and so is his son 民洙.
- **A wrong number below a link may never be asked about** (NOTES.md's second open question). Only the parent's branch is asked, and once it confirms its own number, the linked branch's numbers stay unquestioned.
- **A son born in 1950 to a father who died in 1850 isn't asked about.** Only the two births are compared.

Asked about, but awkward:
- **One linked namesake of the founder can unnumber everyone.** B begins with its own `hangul="재문" generation="1"`, and an answer links him under the founder's son in A. He still counts as a rival for the founder, so A isn't matched with the founder either.
- **Two branches that copy one impossible pair of dates can't be joined** until a date is set aside. With `born="1850" died="1840"` in both, `same` is refused even after `confirm`.
- **A founder's entry that says `line="birth"` is asked for his birth parent,** and only a resubmission or a link to a parent stops that.

Slower than README.md suggests:
- The large lineage takes 51 s in place of 11 if no branch numbers its founder 1.
- Many branches are slow even with no dispute. For 20,000 people, 100 branches take 22 s, 300 take 79 s, and 500 (390,000 entries) take 167 s.

These times were taken with up to four runs at once, on four cores.

## 2027-01-08, at e8d1cc7
A second look at the same code, so the findings above still stand. Tried through the built program:
- **Rounds of answers.** 2,000 random small families were split among branches, and each draft's queries about matches and missing parents were answered truthfully until none was new. No true answer was refused. Where brothers had different names (1,000 of them), each draft that ended with no queries was the true family.
- **The ticket.** Without links, those families gave the same files and messages as the program at 446547c. Links that the entries already gave changed nothing.
- **Files.** Names in CP949 or with odd characters, linked files and folders, a misleading Python environment, four runs with one `--out`, and a run killed while saving.
- **Size.** 50,000 people with split or mixed scripts, lunar dates, surnames, 15% adopted, 70 generations, disputed ancestors, or 232,000 `same` answers.
- **By hand,** adoptions, words that stand in for a name, tables with one script, and answers after a resubmission.

### Bugs
**1. A child whom one branch lists twice, in two spellings, isn't asked about.** This is a small one. Branch A has the founder, with id 1, and:

```xml
<person id="2" hangul="종렬" born="1815-03-02" birth-parent="1"/>
<person id="3" hangul="종열" born="1815-03-02" birth-parent="1"/>
```

- Right: a query to A. NOTES.md says that these spellings don't contradict each other, that two children of one parent "are asked about if nothing tells them apart", and that "if they share no spelling, a branch that gave only one script is asked for both". Being listed separately doesn't tell them apart, since A is asked if both are written 종렬.
- Seen: two people and no query. It's the same with `hanja="鍾烈"` in place of `hangul="종열"`. If 종열 comes from another branch, both branches are asked.

### For the owner to decide
Each of these follows the written rules or a test, but could hurt a user.

Wrong with no query:
- **An adopted son is listed twice if each family gives only its own link.** A has 경수(慶洙), born in 1846, as 종태's son by birth. B has the same name and year as the adopted son of 종태's brother. They're two people, and nobody is asked. Even the same days of birth and death raise no query if A gives only hangul and B only hanja.
- **Old answers follow the ids after a resubmission.** If A renumbers its entries, so that A/2 is now 종태's brother 종민, a `link` to A/2 gives the child the wrong father. A `same` for A/2 and another branch's 鍾泰 makes one person, 종민(鍾泰). Only `set-aside` quotes its entry.
- **A table row in one script stops the check in the other.** With 종(鍾) for generation 2, `hangul="영호"` departs and is asked about. Add a row with only `hanja="鐘"`, to allow the variant, and no name that's only in hangul can depart in that generation.
- **A child who died is merged with the brother who was given his name,** if each branch lists only one of them. A's 종태 lived from 1815 to 1816, and B's is undated. The register has one 종태, who died in 1816 and had a son in 1843.
- **An unknown name can double a whole line.** If A calls the founder's son 미상 and B calls him 종태, both born in 1815, he's listed twice, and so is his son 민수. 未詳 and 失傳 are two people too.
- **One branch's `confirm` hides another's slip.** A numbers a man 3, B numbers him 12, and the count is 2. Once A confirms its number, B's query is gone too.
- **A man born 150 years before his grandfather isn't asked about** if the father is undated.

Asked about, but awkward:
- **A branch in hangul and one in hanja are joined one generation per draft,** even if every day of birth agrees, since only children of a merged parent are asked about. With half of the large lineage's branches in each script, the first draft has 26,882 people too many and just 70 queries.
- **"Yes, they're one person" can't be recorded for an adopted son whom a branch wrote as a birth son.** The letter asks just that, but `same` is refused, since the birth parents' names disagree. It takes a resubmission (NOTES.md's first open question).

Slower than README.md suggests: the large lineage takes 74 s in place of 11 if the branches give two dates for the founder. That was with three runs at once, on four cores.
