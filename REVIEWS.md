# Reviews

## 2027-01-08, at bd654c4
Tried through the built program: odd branch names, ids, notes and dates; 22 pairings of a declared and an actual encoding; files that were empty, cut short, doubled, nested, piped, or the program's own output; a file of 400,000 people; `--out` as a link, an empty folder and `.`; repeated options; and links that meet the founder, adoptions, `confirm` and namesakes. About 3,700 random sets of submissions and answers were each run in two orders. None gave a panic, lost an entry or a link, depended on the order, or left someone unnumbered without a query. The large lineage of test/large.py was run with unnamed daughters, missing links, slips, variant hanja, no generation numbers, and up to 500 branches.

### Bugs
**1. With `--answers` given twice, the first file is ignored without a word.** Branches A and B both submit the founder and `<person id="2" hangul="종태" birth-parent="1"/>`. first.xml has `<different entry="A/2" with="B/2" by="x"/>`, and second.xml has any other answer.

    tmp/main --table t.xml --answers first.xml --answers second.xml --out draft a.xml b.xml

- Right: follow both files, or exit with 2 for a wrong option. README.md says to keep one file, but a file for each round or editor is an easy mistake, and NOTES.md's rule 8 is that no answer is silently overruled.
- Seen: exit 0, no warning and no query. A/2 and B/2 are one person, and the `different` answer isn't in the register. With first.xml alone they're two. The same happens with examples/answers.xml followed by `<answers/>`: 13 people and 5 queries, in place of 11 and none. A repeated `--out` is accepted too.

**2. Unnamed daughters who lack a parent take minutes.** Branch A has the founder and 25,000 sons below him, three to a father, each with a different name and one daughter, `hanja="女"`. Branch B has 2,000 entries such as `<person id="1" hanja="女"/>`, with no parent.

- Right: about a second, for 52,000 entries and 2,000 queries. It takes 0.8 s if B's entries are called 順 instead. README.md gives 10 seconds for 280,000 entries, and warns only of unnamed children of one parent.
- Seen: 86 s. Twice as many daughters in A take over three times as long. Each of B's queries also says "The name is shared by 女 [A d0], … and" some 25,000 "others", though 女 isn't a name.
- It shows in test/large.py's lineage too, once four in five of the childless people are written 여(女). If 2% of childless people's entries lack their links, it takes 95 s, against 13 s with real names. If one of the 20 branches leaves out all its links, it takes 5½ minutes, against 49 s.

### For the owner to decide
Each of these follows README.md or NOTES.md, but could hurt a user.

Wrong with no query:
- **Two unnamed daughters are merged on dates alone.** `hanja="女" born="1850" died="1851"` in two branches is one person, if either entry lacks a parent. A common day of birth does the same, and merged three pairs of different women in the 95 s run above.
- **Daughters written 녀(女) are merged on their father alone,** since 녀 counts as a name. Two whose notes gave different husbands became one.
- **A branch's own first ancestor can become the founder.** If the association gives no date, `hangul="재문" generation="1" born="1950"` is merged with the founder 재문(在文), who is then shown as born in 1950.
- **A variant hanja can double a whole line.** If two branches give the founder's son only as 鍾泰 and 鐘泰, both born in 1815, he's listed twice, and so is his son 民洙.
- **A wrong number below a link may never be asked about** (NOTES.md's second open question). Only the parent's branch is asked, and once it confirms its own number, the linked branch's numbers stay unquestioned.
- **A son born in 1950 to a father who died in 1850 isn't asked about.** Only the two births are compared.

Asked about, but awkward:
- **One linked namesake of the founder can unnumber everyone.** B begins with its own `hangul="재문" generation="1"`, and an answer links him under the founder's son in A. He still counts as a rival for the founder, so A isn't matched with the founder either.
- **Two branches that copy one impossible pair of dates can't be joined** until a date is set aside. With `born="1850" died="1840"` in both, `same` is refused even after `confirm`.
- **A founder's entry that says `line="birth"` is asked for his birth parent,** and only a resubmission or a link to a parent stops that.

Slower than README.md suggests:
- The large lineage takes 51 s in place of 11 if no branch numbers its founder 1.
- Many branches are slow even with no dispute. For 20,000 people, 100 branches take 22 s, 300 take 79 s, and 500 (390,000 entries) take 167 s.

These times were taken with up to four runs at once, on four cores.
