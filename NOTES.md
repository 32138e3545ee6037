# Notes

## Rules that must always hold
1. A shared name alone never merges two people. Nor does a common parent, if all that they share of a name is a word that stands in for one.
2. Entries that contradict each other, in facts that weren't set aside, are never merged, even through a third or by an answer. That includes months across calendars.
3. Nobody becomes their own ancestor, even by an answer.
4. Nobody is left out, and every birth link and adoptive link that was submitted, or that an answer gives, is in the register, as that kind of link. There are no other links.
5. Generations are counted from the founder along the declared line, and never guessed.
6. Every entry stays as its branch wrote it, even if the name departs from the table, the dates are in an impossible order, a fact was set aside or an answer gives it a parent. Each name or date that's shown for a person comes from one of their entries, and wasn't set aside.
7. No answer is silently overruled, and no file of answers that's given is silently ignored. In every register that's written, `same` entries are one person, `different` entries are two, and a chosen line is the one counted.
8. Only `same` answers join two entries of one branch.
9. A query changes no merge, link or generation.

## Other rules that a user would notice
These are the ones that neither SPEC.md nor README.md gives.

### Files
- The order of the files on the command line changes nothing.
- A submission is refused, and nothing is written, if it has an unknown element or attribute, a DOCTYPE, a date that doesn't exist, a repeated or unknown id, or a loop within itself. A blank attribute counts as missing.
- Two submissions can't have the same branch name, even with different capitals. The name can't have a slash or a control character, have more than 251 bytes (83 syllables), or be `association`, which stands for the association's own entry for the founder.
- Any `table-for` but `sons` or `everyone` is refused.
- Spouses go in notes, which are kept but not used for matching.

### Names and dates
- Names are compared without spaces or invisible characters, and in Unicode's NFC.
- Spellings that differ only by the initial sound rule, such as 렬 and 열, both follow the table. They aren't a shared name unless the hanja agree.
- A word that stands in for a name does so in either attribute. It contradicts a real name until it's set aside.
- A name isn't compared with the table if its generation is unknown, or if the table lacks that generation or that script. If one script has a word that stands in for a name, the other is still compared.
- Someone whose sex nobody gives is compared with a table that's for sons.
- Where a lunar year runs into the next solar one, AD 1 follows 1 BC. Years of birth and death count as the same evidence in either calendar.

### Merges and generations
- A merge is never undone, whether a later one makes its lines of ancestors diverge or brings a rival to light. Which came first can depend on the branches' names and the order of their entries. Where lines diverge, the person keeps both parents, and the branches are asked about them.
- Lines of ancestors diverge where two ancestors in the same place have names that disagree, and agree in neither script. An ancestor's disputed date doesn't keep descendants apart, but they then need evidence of their own.
- A disputed founder leaves branches unnumbered. If the association gives no date for him and two branches give different ones, neither is matched with him, and all three are asked. A date in the association's file settles it.
- A branch's own generation number never decides a merge, except that a 1 matches the association's founder. Other namesakes who are numbered 1 need other evidence, and are asked about if their records disagree.
- A merged person shows the fullest date, and each spelling from the first branch, in order of their names, that gives it. For the founder, the association's spelling comes first.
- The founder's own ancestors, by birth or adoption, are listed without generations.

### Letters
- Letters are in English, with names as the branches wrote them.
- Every branch gets a letter, even with no queries. The association gets one only if there's a query about its founder.
- A query about two children of one parent counts a link of either kind, unless README.md says "birth parent".
- A possible adoption, or a child whom one branch may list in two spellings, is judged on all of each person's entries.
- Namesakes with nothing else in common raise no query. They're only mentioned to a branch whose line doesn't reach the founder, and only if the name that they share is more than a word that stands in for one.
- Only the top of such a line is asked about. If that's an ancestor of the founder, the query explains why there's no generation, and asks the branch to confirm the link.
- Descendants who inherit a wrong generation number share their ancestor's query, even across a `link`. Only the ancestor's branch is asked, and its letter lists the others' entries.
- An entry that gives no birth parent has its birth compared with any that the person's other entries give. The association is asked about the founder's dates as a branch would be.
- A branch that lists one person twice gets each query for each entry, apart from whether they're someone else.
- A letter leaves out a spelling that was set aside. It calls an entry that has none left by its person's name.
- A letter speaks of a linked parent as one that the entry gives.

### Answers
- An answer names an entry by its branch and id exactly as they were submitted.
- A quoted name is compared as any name is, and a quoted date by its value. So `1825-3` quotes `1825-03`, but `1825` doesn't.
- If several answers are at fault, one is reported.
- An answer that's repeated word for word is in the register once. One that differs, if only in `by`, is there too.
- `different` parents don't keep their children apart. The query about a child of both asks only which parent is right.
- `line` answers are checked after all the merges, so two that clash are refused even if it was the matching that made their entries one person.
- A `line` answer also stops the query about a parent who's missing from the line that an entry declares. A child with two parents of one kind, or with one parent by both birth and adoption, is still asked about until a branch resubmits.
- A `confirm` belongs to the person whom the query is about. One for a parent doesn't stop the query about a child born before them, and one for a descendant doesn't change the query that they share with an ancestor.
- Links are added before any merge. If only the matching would close a loop through one, the link stands, the two entries stay apart, and the editors are asked.
- A link's parent is compared by entry. So a second parent of one kind is refused even if the two entries are one person, as when a branch resubmits with its own entry for the father.
- A link may give `association/founder` a parent, who is then one of the founder's ancestors.
