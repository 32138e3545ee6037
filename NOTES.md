# Notes

## Open questions
SPEC.md is a short brief. These were decided without the association, which may want otherwise.
- **What does a submission look like?** No format is given, so README.md defines one.
- **How much evidence makes two entries one person?** Besides the name: the same parent, the same child, the same day of birth or death, the same years of both birth and death, or both being the founder. A year of birth isn't enough, since cousins share a syllable and often a year.
- **Which line counts if nobody declares one, or branches declare different ones?** Neither is chosen. The person is numbered only if both lines give the same number, and the branches are asked.
- **Are spouses wanted as people?** An entry links only to the parent who belongs to the lineage. Spouses go in notes, which are kept but not used for matching.
- **Does the table apply to daughters?** It's compared with everyone's name, though some lineages use it only for sons.
- **Should the letters be in Korean?** They're in English, like the brief, with names as the branches wrote them.

## Rules that must always hold
1. A shared name alone never merges two people.
2. Entries that contradict each other are never merged.
3. Nobody becomes their own ancestor.
4. Nobody is left out, and every birth link and adoptive link that was submitted is in the register, as that kind of link.
5. Generations are counted from the founder along the declared line, and never guessed.
6. A name is never altered, even if it departs from the table.
