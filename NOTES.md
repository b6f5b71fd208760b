# Notes

## Rules that must always hold
1. An entry belongs to at most one person in my tree, and my tree has only entries that I hold.
2. Nobody in my tree is their own ancestor.
3. My warnings come only from records that I hold, and until the close no reply or refusal gives
   away the rest.
4. My score never demands a relationship for which no record survived.
5. Nobody gets more searches in a day than the study allows. That allowance never changes, and the
   deadline is never put off.
6. Nobody sees the real family before the close, and no tree changes after it. Only the convener can
   bring the close forward.
7. Nobody else can change my searches, my tree or whether I share, or take me out of a study. Others
   see only my name and my final points, except that after the close, while I share it, the convener
   sees my debrief. They're shown only the work of the sharing player whom they ask for, or, in the
   class, of those who share.
8. If the dates in my tree can't all be true, I'm warned, and if they can, I get no warning about
   dates. No warning is listed twice, and none blames my entries for links that no years could fit.
9. My debrief accounts for every point: `within_reach`, plus the inferred links, less all the costs,
   is my score.
10. A merge loses none of my entries or links, and a refused one changes nothing. What was the
    duplicate's is now the kept person's.

## Other rules
These are the ones that neither SPEC.md nor README.md gives.

### Studies
- A new study's title has 1 to 80 characters, and can't be only white space or have a control
  character, as Unicode defines those. It's kept as it was sent, and a study that's already saved
  keeps whatever title it has.
- A study has at most 100 players. A member is in at most 50 studies, and a closed one counts until
  they leave it.
- Nobody can leave an open study, except by deleting their account. A deleted account leaves its
  studies a moment after the reply.
- A study outlasts its convener, and is deleted with its last player.

### Searches and records
- A day begins at midnight UTC, and unused searches don't carry over. One too many gets 429, whose
  `Retry-After` is the seconds until the next midnight, rounded up, even if the study closes sooner.
- A search counts even if it finds nothing, or nothing new. Repeating one exactly is free, and one
  for which no volume survives is refused at no cost.
- My searches are listed once each, in the order in which I first made them. Records are in order of
  year and then of id.
- About one event in 25 was never written down, even where its volume survives.
- A daughter who marries another surname leaves the records, and so do some single men.

### Trees
- A tree has at most 3,000 people and 1,000 households, and a household 30 children.
- An entry has to be taken from one person before it's given to another. Deleting a person frees
  their entries, and takes them out of their households.
- A person may have no entries. Their links then neither earn nor cost points, and they get no
  warning about their sex, which only entries can show.
- A person may be a spouse in several households, but a child in only one. A household's children
  are the children of both its spouses, so a stepchild goes in another.
- A merge gets the first refusal in README.md's table that applies. A `duplicate` that can't be a
  label, such as "John", gets 400.

### Warnings
- Dates have these limits, which bind a person with no entries too:
  - Nobody lives past 105, or is a spouse or a parent before 14. A couple were both alive in some
    year when both were at least 14.
  - A mother is at most 50 and a father 80, and a father may die in the year before a birth.
  - "The late" counts as a death by that record's year, but the lack of it doesn't show that he
    lived.
  - Only households relate people's dates, through any number of parents, children and spouses. The
    one exception is a father or a husband who is named at a wedding or a burial. He was born at
    most 185 years before it, and any age that it gives for his child or wife binds him as if that
    one entry were in his household. A warning names his entry, and not theirs.
- `dates_cannot_fit` names nobody whom another warning about dates names, and those whom none names
  have dates that fit. So of two clashes that share a person, the second may show only once the first
  is mended. The warnings that aren't about dates are `two_baptisms`, `two_burials`,
  `twice_in_a_record`, `twice_in_a_census`, `mixed_sexes` and `wrong_sex`.
- Whether links could fit is asked of just the people whom a warning names. So a mother who is too
  old for her child gets `parent_too_old`, with their entries, even if they're in a wider clash too.
- Warnings that have the same kind, people, entries and message are listed once, where the first was.
- Even the largest tree's warnings come in under a second.

### Scores and debriefs
- One surviving record that states a relationship is enough to demand it, even if I never ordered
  it, or nothing settles which John it means.
- If two real people tie for a person's entries, the one whose entry is listed first is taken.
- Of two equal parts of one real person, the one that was added to the tree first is the principal.
  A false link costs whichever part it's drawn to.
- A true couple with the husband and wife swapped neither earns nor costs points. A debrief lists
  them as `swapped`, even if one is a duplicate.
- A score can be negative. Players who tie share a place, and are listed in the order in which they
  joined.
- A false link's `truth` has the father before the mother, or the spouses in order of marriage.
- Links between the same two real people have `parent_of` first, and are then in order of their
  labels. A person's duplicates are in the order in which I added them, and their entries by id.
- A convener is in their own class only if they share too. `?player=` takes a name exactly as the
  standings show it, and an empty one is nobody's.
