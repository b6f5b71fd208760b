# Reviews

## 2027-01-09: independent review

### Bug, now fixed
**Some impossible lives got no warning.** The spec promises one, and the built server sent
`{"warnings":[]}` for each of these:

| The tree | It now gets |
|-|-|
| A boy who was baptized and buried in 1828 is a groom's father in 1876, or a husband or a parent in a household | `died_too_young` |
| A man who was baptized in 1709 marries a woman who was baptized in 1860 | `lives_never_met` |
| "The late" husband at a burial in 1762 is the father at a baptism in 1771 | `alive_after_burial` |

### Gaps in the claims
Each was found by planting a slip that left everything proved. No player could reach one.
- Closed: any change could delete a study that others were playing, or drop them from it.
- Closed: a search could be refused for lost volumes though it had records to find.
- Open, and in README.md: a new function in src/state.stet can hand out the archive, and the
  warnings can ignore the margin on an age. Only tests would notice.

### For the owner to decide
Each was seen on the built server, and left as it is, since the spec doesn't settle it. The owner has
since answered all six, and NOTES.md has the rules.
1. **Should warnings follow a chain of relatives?** A man who was baptized in 1872 can be the
   grandfather of one from 1709, or those two can be brothers, if the parent in between has no
   entries. Catching that means solving the whole tree's dates at once, with longer lists of evidence.
2. **Should sign-up stay open?** A second account gets its own searches, and so does deleting an
   account and joining again under the same name. One stranger can also fill a study's 100 places,
   and its convener can't remove them. Invitations would stop both.
3. **Should a swapped husband and wife cost points?** A true couple who are the wrong way round earn
   nothing and cost nothing. They do get `wrong_sex` warnings. The link could count as false instead.
4. **Should final standings stay as they were?** A player who leaves after the close drops out of
   them, so those below move up. Leaving is also the only way to get back under the limit of 50
   studies.
5. **Should names and titles be stricter?** "аnn", with a Cyrillic first letter, can sign up beside
   "ann", and a title can be blank or hold control characters.
6. **Does it matter that ids show the archive's size?** After 20 searches, the highest record id was
   341, of 345 records. It says nothing about who is in them. Random ids would hide it.

### Also tried, with nothing found
- 20,000 generated families: no panic, and each real tree got full marks and no warning. They had
  149 to 366 people, and at most 1,362 entries. The new warnings were tried on 10,000 of them.
- Malformed and odd bodies, labels, ids and cursors, a reused idempotency key, paging through 151
  studies, and a new member who takes a deleted convener's name.
- 32 callers at once, racing for a day's searches, for one entry, and to close a ring of 30 ancestors.
- A desk with 1,794 searches, 3,000 people and 1,000 households, in a study of 100 players. Each
  reply that was timed took under 15 ms, and a restart took under 0.1 s.
- Reordering a person's entries and then killing the server, since their order settles ties.

## 2027-01-09: second review, after family dates, debriefs and merging

**No bug found.**

### For the owner to decide
Each was seen on the built server. The spec doesn't settle them, so none is counted as a bug. The
owner has since answered all four, and NOTES.md has the rules.
1. **Should a record's own ages bind the relatives whom it names?** A man who was baptized in 1700
   can be given the father's entry at the burial of a baby, aged 0, in 1825, and gets no warning. He
   gets `parent_too_old` only once the baby is in his household. NOTES.md means this ("Only
   households relate people's dates"), but a player who groups entries first may trust that silence.
2. **Should one person be warned for being both a husband and a wife?** With no entries, `pat` can
   be the father in one household and the mother in another, and the reply is `{"warnings":[]}`.
3. **Should a debrief say whose it is?** A convener who sends `?name=bob` for `?player=bob` gets 200
   and their own debrief, with nothing in it to show the mistake.
4. **Should an invisible title be refused?** One that's only a zero-width space (U+200B) gets 201,
   since Unicode calls that neither white space nor a control character.

### Gaps in the claims
Five slips were planted together in a copy, and all 126 claims were still proved. None is in the
program. The first now fails a proof, and README.md says that each of the rest is only tested.
- The convener is given the desk of a player who isn't sharing, when they ask for one who is.
- A debrief has empty lists, and a `within_reach` that's just its `points`.
- A search saves other records than those that match it.
- A merge is refused in any tree of more than five people.
- The margin on an age is 50 years.

Three slips in the test of whether a study is open were each caught by the proofs.

### Tried, with nothing found
- 36,000 random edits in 300 studies, with 118 kills and restarts, against a model written for this
  review. After each edit it checked the refusal, the tree and its order, that dates were warned of
  exactly when they couldn't fit, and that each such warning's people and entries were enough to
  show it. About 7,100 were merges. At each close it checked the points, `within_reach` and the best
  volumes.
- Odd and malformed bodies, labels, titles and `?player=` values, names such as `a+b`, `null` and
  `李`, a merge repeated with its idempotency key after a restart, and README.md's short game.
- 32 callers at once, racing for a day's searches, and merging among 60 people while the study closed
  or the server was killed. No entry or acknowledged merge was lost.
- Deleting an account that was sharing, killing the server, and taking the same name again.
- Data saved by the version of the first review, with a blank title. It opened, and was played to the
  close.
- A journal that was cut short, altered, emptied or removed, and a second server on a link to the
  same folder. Each time the server refused to start, and said why.
- slow/clashes.sh, and a tree of 2,977 people and 1,000 households in which each new ancestor moves
  everyone's years. The slowest reply took 165 ms.

## 2027-01-09: third review, of what the second didn't try

### Bug, now fixed
**A warning blames the records for links that no years could fit.** It's a small one: the player is
warned, and each sentence is true, but they're pointed at the wrong thing.

- **Input.** `mary` has just the infant's entry of a girl's baptism in 1754, and `d` that of a baptism
  in 1799. `a`, `b` and `c` have no entries. Any two baptisms 45 years apart will do. Save these
  households, in any order, and `GET /warnings`. They marry Mary to her great-grandson, as a player
  might who took two Marys for one.

  | Label | Household |
  |-|-|
  | `h1` | `{"wife": "mary", "children": ["a"]}` |
  | `h2` | `{"husband": "a", "children": ["b"]}` |
  | `h3` | `{"husband": "b", "children": ["c"]}` |
  | `h4` | `{"husband": "c", "wife": "mary", "children": ["d"]}` |

- **The right answer.** One `dates_cannot_fit` with `"entries": []`, whose message gives the gap. Four
  generations take at least 56 years, and a mother is at most 50. README.md says, "If the links can't
  fit whatever the years are, it gives the gap instead, and names no entries." The program does say
  that of these same five people while `d` has no entry.
- **What it did.** It named both baptisms in `entries`, and said "mary was born in 1754 or later; …
  so d was born in 1810 or later; yet d was born by 1799." It never mentions a mother's limit of 50.
  So the player looks for a later baptism for `d`, though none can help. Each that was tried, from 30
  to 98 years after Mary's, got either this warning or `parent_too_old`, again with both baptisms.

### For the owner to decide
Each was seen on the built server, and none is counted as a bug. The first and the third have since
been changed, and NOTES.md has the rules.
1. **Should `Retry-After` point to midnight?** A search past the allowance at 05:38 UTC gets 429 with
   `retry-after: 1`. Its message is right, but a client that obeys the header would ask every second
   for 18 hours.
2. **Should README.md say that `DELETE /me` needs the password?** Once a login is ten minutes old, it
   has to be sent as `{"password": "…"}`. Without it, the reply is 403, "the password is wrong".
   Nor does README.md say that a token lasts 30 days, which is less than the longest study.
3. **Should the same warning be listed twice?** A woman who is the husband in two households gets two
   identical `wrong_sex` warnings.
4. **Is someone of 17 a child?** README.md says that a child's age is at most one year out, and not
   that childhood ends at 15. A boy who is buried at 17 may be written as 15. Warnings allow for it.

### Tried, with nothing found
- The built server with a clock that could be moved: searches on both sides of midnight, edits up to
  the deadline, and the clock jumping past a deadline or back over one, with and without a restart.
- A full memory and a full disk. No refused write was kept and no saved one was lost. A study whose
  deadline came while the disk was full closed once there was room.
- 1,000 debriefs in 200 studies, against a model written from README.md and NOTES.md. It checked every
  field and order but the best volumes, and the standings, the class, and whose debrief the convener
  got. It also checked that each of 12,209 searches found just its records.
- The records of 600 archives against their real families: ages, "the late", stated relationships,
  lost volumes, bigamy, and anyone counted twice in a census.
- 100 players who each spent all 1,820 searches of a 90-day study and drew 300 people, one of whom
  also spent them in 49 more studies. The standings and the class took under 50 ms, a restart under
  1 s, and clearing that member's deleted account 0.1 s.
- Names that differ by case or by how an accent is encoded, a logout across a restart, and paging on
  from a study that has just been deleted.
