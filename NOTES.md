# Notes

## Rules that must always hold
1. An entry belongs to at most one person in my tree, and my tree has only entries that I hold.
2. Nobody in my tree is their own ancestor.
3. My warnings come only from records that I hold, and until the close no reply or refusal gives
   away the rest.
4. My score never demands a relationship for which no record survived.
5. Nobody gets more searches in a day than the study allows. That allowance never changes, and the
   deadline is never put off.
6. Nobody sees the real family before the close, and no tree changes after it. Only the convener can
   bring the close forward.
7. Nobody else can see or change my searches or my tree, or take me out of a study. They see only my
   name and my final points, and what rule 10 allows.
8. If the dates in my tree can't all be true, I'm warned. If they can, I get no warning about dates.
9. My debrief accounts for every point: `within_reach`, plus the inferred links, less all the costs,
   is my score.
10. Beyond my points, nobody else learns anything from my debrief, except the convener, after the
    close, while I share it.
11. A merge loses none of my entries or links. What was the duplicate's is now the kept person's.
12. A refused merge changes nothing.
13. No warning is listed twice, and none blames my entries for links that no years could fit.
14. A convener is shown only the work of the sharing player whom they ask for, or, in the class, of
    those who share.

## Other rules
- An entry is one person as named in one record, so a baptism that names three people has three.
- "Survived" is about the whole archive, and not what a player ordered. One record that states a
  relationship is enough to demand it, even if nothing settles which John that record means.
- Sign-up is open, and any member may open or join a study.
- Names that look alike, such as "ann" with a Latin or a Cyrillic "a", are different names.
- Ids may show roughly how large the archive is, but nothing of who is in it.
- A new study's title can't be only white space or have a control character, as Unicode defines
  those. It's kept as it was sent, and a study that's already saved keeps whatever title it has.
  A title may be invisible, if Unicode calls it neither white space nor control characters.
- An unknown query parameter is ignored.
- A day begins at midnight UTC, and unused searches don't carry over. One too many gets 429, whose
  `Retry-After` is the seconds until the next midnight, rounded up, even if the study closes sooner.
- A search that finds nothing still counts. Repeating one exactly is free, and one for which no
  volume survives is refused at no cost.
- About one event in 25 was never written down, even where its volume survives.
- A daughter who marries another surname leaves the records, and so do some single men.
- Warnings take it that nobody lives past 105, or is a spouse or a parent before 14, that a mother
  is at most 50 and a father 80, and that a father may die in the year before a birth. A couple were
  both alive in some year when both were at least 14. These limits also bind a person with no
  entries, and reach through any number of parents, children and spouses.
- A man who is named as a father or a husband at a wedding or a burial was born at most 185 years
  before it.
- Where a wedding or a burial gives the age of the groom, the bride or the deceased, it binds the
  father or husband whom it names for them, as if that one entry were his child or wife in a
  household, whether or not it's in my tree. A warning names his entry, and not theirs. Otherwise
  only households relate people's dates, and being named in the same record doesn't.
- `dates_cannot_fit` names nobody whom another warning about dates names, and those whom none names
  have dates that fit. So of two clashes that share a person, the second may show only once the first
  is mended. The warnings that aren't about dates are `two_baptisms`, `two_burials`,
  `twice_in_a_record`, `twice_in_a_census`, `mixed_sexes` and `wrong_sex`.
- Whether links could fit is asked of just the people whom a warning names. So a mother who is too
  old for her child gets `parent_too_old`, with their entries, even if they're in a wider clash too.
- Warnings that have the same kind, people, entries and message are listed once, where the first was.
- Even the largest tree's warnings come in under a second.
- "The late" counts as a death by that record's year, but the lack of it doesn't show that he lived.
- An entry has to be taken from one person before it's given to another.
- A person's sex is judged only by their entries, so someone with none may be both a husband and a
  wife.
- A person may have no entries. Their links then neither earn nor cost points.
- A person may be a spouse in several households, but a child in only one. A household's children
  are the children of both its spouses, so a stepchild goes in another.
- Deleting a person takes them out of their households, and frees their entries.
- A merge that would make someone their own ancestor gets 409 `own_ancestor`, because of rule 2.
- A merge gets the first refusal that applies, of 404, 400 for the same label twice, `own_spouse`,
  `already_a_child` and `own_ancestor`. A `duplicate` that can't be a label, such as "John", gets 400.
- For a merge, two households with no husband and no wife have the same parents.
- If two real people tie for a person's entries, the one whose entry is listed first is taken.
- Of two equal parts of one real person, the one that was added to the tree first earns for links.
  A false link costs whichever part it's drawn to.
- A true couple with the husband and wife swapped neither earns nor costs points.
- A score can be negative, and players who tie share a place.
- A couple who are drawn the wrong way round are missed as `swapped`, even if one is a duplicate.
- A false link's `first` and `second` are real people like any others in a debrief, but each `label`
  is the one that I drew, which may be a duplicate's. Its `truth` has the father before the mother,
  or the spouses in order of marriage.
- Links between the same two real people have `parent_of` first, and are then in order of their
  labels. A person's duplicates are in the order in which I added them, and their entries by id.
- Nobody shares a debrief until they ask to, and only they can start or end that. Leaving ends it.
  A deleted account leaves its studies a moment after the reply.
- A convener is in their own class only if they share too. `?player=` takes a name exactly as the
  standings show it, and an empty one is nobody's.
- Nobody can leave an open study, except by deleting their account.
- A player who leaves after the close drops out of the standings.
- A study outlasts its convener, and is deleted with its last player.
- A study has at most 100 players, and a member is in at most 50 studies. A tree has at most 3,000
  people and 1,000 households, and a household 30 children.
