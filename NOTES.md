# Notes

## Rules that must always hold
1. A shared name alone never merges two people. Nor does a common parent, if all that they share of a name is a word that stands in for one.
2. Entries that contradict each other, in facts that weren't set aside, are never merged, even through a third or by an answer. That includes months across calendars.
3. Nobody becomes their own ancestor, even by an answer.
4. Nobody is left out, and every birth link and adoptive link that was submitted, or that an answer gives, is in the register, as that kind of link. There are no other links.
5. Generations are counted from the founder along the declared line, and never guessed.
6. Every entry stays as its branch wrote it, even if the name departs from the table, the dates are in an impossible order, a fact was set aside or an answer gives it a parent. Each name or date that's shown for a person comes from one of their entries, and wasn't set aside.
7. No answer is silently overruled, and no file of answers that's given is silently ignored. In every register that's written, `same` entries are one person, `different` entries are two, and a chosen line is the one counted.
8. Only `same` answers join two entries of one branch.
9. A query changes no merge, link or generation.

## Other rules that a user would notice
The association has decided that these stay as built:
- A submission has the format that README.md defines.
- Without a `same` answer, two entries need a shared name, and also the same parent, the same child, the same day of birth or death, the same years of both birth and death, or both to be the association's founder. A year of birth isn't enough, since cousins share a syllable and often a year.
- A merge is never undone, whether a later one makes its lines of ancestors diverge or brings a rival to light. Which came first can depend on the branches' names and the order of their entries. Where lines diverge, the person keeps both parents, and the branches are asked about them.
- A disputed founder leaves branches unnumbered. If the association gives no date for him and two branches give different ones, neither is matched with him, and all three are asked. A date in the association's file settles it.
- Variant forms of a hanja, such as 鍾 and 鐘, are different characters.
- An undeclared or disputed line is never chosen. The person is numbered only if both lines give the same number, and the branches are asked.
- Spouses go in notes, which are kept but not used for matching. An entry links only to the parent who belongs to the lineage.
- Letters are in English, with names as the branches wrote them.
- A word such as 미상 (unknown) contradicts a real name until it's set aside.
- Unnamed children of one parent are asked about in pairs.
- No answer withdraws a submitted link. A child with two parents of one kind, or with one parent by both birth and adoption, is asked about until a branch resubmits, even after a `line` answer.
- A query about a wrong generation number is shared across a `link`. If an entry's number is out by as much as its linked parent's, only the parent's branch is asked, and its letter lists the other's entries.

The rest:
- The order of the files on the command line changes nothing.
- A submission is refused, and nothing is written, if it has an unknown element or attribute, a DOCTYPE, a date that doesn't exist, a repeated or unknown id, or a loop within itself. A blank attribute counts as missing.
- Two submissions can't have the same branch name, even with different capitals. The name can't have a slash or a control character, have more than 251 bytes (83 syllables), or be `association`, which stands for the association's own entry for the founder.
- Names are compared without spaces or invisible characters, and in Unicode's NFC.
- Spellings that differ only by the initial sound rule, such as 렬 and 열, don't contradict each other, and either follows the table. They aren't a shared name unless the hanja agree.
- Two children of one parent, by either kind of link, are asked about if nothing tells them apart. If they share no spelling, a branch that gave only one script is asked for both. But if one branch lists the two in different spellings, they're asked about only as README.md says.
- For a child whom one branch may list in two spellings, the parent, the hangul, the day of birth and whatever tells them apart may come from any of their entries. A pair that's already asked about gets no second query.
- A word that stands in for a name does so in either attribute. 長女 isn't on the list, so it's a name. If only the want of a name keeps two children apart, every branch that lists either is asked.
- Where a lunar year runs into the next solar one, AD 1 follows 1 BC. Years of birth and death count as the same evidence in either calendar.
- Lines of ancestors diverge where two ancestors in the same place have names that disagree, and agree in neither script. An ancestor's disputed date doesn't keep descendants apart, but they then need evidence of their own.
- A branch's own generation number never decides a merge, except that a 1 matches the association's founder. Other namesakes who are numbered 1 need other evidence, and are asked about if their records disagree.
- A merged person shows the fullest date, and each spelling from the first branch, in order of their names, that gives it. For the founder, the association's spelling comes first.
- An entry that gives no birth parent has its birth compared with any that the person's other entries give. The association is asked about the founder's dates as a branch would be.
- A name isn't compared with the table if its generation is unknown, or if the table lacks that generation or that script. If one script has a word that stands in for a name, the other is still compared.
- The table is for everyone, unless the association's file says `table-for="sons"`. Then a person whom any entry gives as female isn't compared with it, but one whose sex nobody gives still is. A blank `table-for` counts as missing, and any other value but `everyone` is refused.
- A possible adoption is judged on all of each person's entries. The pair counts as already asked about if any branch is asked whether they're one, or is asked for both scripts to tell them apart.
- Namesakes with nothing else in common raise no query. They're only mentioned to a branch whose line doesn't reach the founder, and only if the name that they share is more than a word that stands in for one.
- Only the top of such a line is asked about, and descendants who inherit a wrong generation number share their ancestor's query.
- The founder's own ancestors, by birth or adoption, are listed without generations. The query about the top of their line explains that, and asks the branch to confirm the link.
- Every branch gets a letter, even with no queries. The association gets one only if there's a query about its founder.

Answers:
- An answer names an entry by its branch and id exactly as they were submitted.
- A quoted name is compared as any name is, and a quoted date by its value. So `1825-3` quotes `1825-03`, but `1825` doesn't.
- If several answers are at fault, one is reported.
- An answer that's repeated word for word is in the register once. One that differs, if only in `by`, is there too.
- A letter leaves out a spelling that was set aside. It calls an entry that has none left by its person's name.
- A branch that lists one person twice is still asked only once whether they're someone else. Other queries go to each entry.
- `different` parents don't keep their children apart. The query about a child of both asks only which parent is right.
- `line` answers are checked after all the merges, so two that clash are refused even if it was the matching that made their entries one person.
- A `line` answer also stops the query about a parent who's missing from the line that an entry declares. The founder is generation 1 on either line.
- A `confirm` belongs to the person whom the query is about. One for a parent doesn't stop the query about a child born before them, and one for a descendant doesn't change the query that they share with an ancestor.
- Links are added before any merge. One that makes a loop with the submitted links, other links or `same` answers is refused. If the loop would only be closed by the matching, the link stands, the two entries stay apart, and the editors are asked.
- A link's parent is compared by entry. So a second parent of one kind is refused even if the two entries are one person, as when a branch resubmits with its own entry for the father.
- A link may give `association/founder` a parent, who is then one of the founder's ancestors.
- A letter speaks of a linked parent as one that the entry gives.
