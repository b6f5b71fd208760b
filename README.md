# The Invented Parish Registers

This is a genealogy game with which a surname society can train its researchers. They practice on an
invented family, so that afterwards they can be shown exactly what they got right and wrong. The
game is served as a JSON API.

One round of the game is a *study*. The member who opens it is its *convener*, who is usually the
teacher. Any member may open a study, or join one. The convener plays like anyone else, but can also
close the study early, and can then read the debriefs that players choose to share.

Each study invents one family, simulates its births, marriages and moves from 1700 to 1899, and
writes the registers of five parishes, with misspellings, rounded ages and missing volumes. Players
order a few searches a day, and sort the entries that they find into a *tree* of people and
households. They're warned of any life that's impossible. When the study closes, each tree is scored
against the real family, and a *debrief* tells each player where their points went.

## Running it

    stet build
    tmp/main

It listens on 127.0.0.1:8080, and keeps its data in data/. Set `HOST`, `PORT` and `DATA` to change
those, and `HOSTS` to the names that it's served under.

Sign-up is open. A second account gets its own searches, and so does one that's deleted and made
again. A convener can't keep anyone out of a study, and nothing stops a name that only looks like
another. So a society should serve this only to people whom it trusts.

## A short game

With a new server running, paste these commands into another terminal, in order. They need curl and
Python 3. Every study has a different family, so your names, years and ids won't be the ones shown.

First sign up, and open a study that allows eight searches a day.

```sh
field() { python3 -c "import json, sys; print(json.dumps(json.load(sys.stdin)$1).strip('\"'))"; }
api() { route=$1; shift; curl -s "127.0.0.1:8080$route" -H "Authorization: Bearer $token" "$@"; }

token=$(curl -s 127.0.0.1:8080/join --json '{"name": "ann", "password": "a long password"}' | field '["token"]')
study=/studies/$(api /studies --json '{"title": "Winter class", "searches_per_day": 8}' | field '["id"]')
```

A search covers at most 25 years, and any one may find nothing. So spend all eight on the baptisms
of Johns, and look at the earliest record that you then hold.

```sh
for from in 1700 1725 1750 1775 1800 1825 1850 1875; do
  query="{\"register\": \"baptisms\", \"forename\": \"john\", \"from\": $from, \"to\": $((from + 24))}"
  api $study/searches --json "$query" > /dev/null
done

api $study/records | field '["records"][0]'
```

A record has one *entry* for each person whom it names.

```json
{"id": 205, "register": "baptisms", "parish": "coldmere", "year": 1703, "entries": [
  {"id": 496, "role": "infant", "forename": "Johannes", "surname": "Farraby", "sex": "male", "remarks": []},
  {"id": 497, "role": "father", "forename": "John", "surname": "Farowby", "sex": "male", "remarks": []}
]}
```

Make a person of each of the first two entries, under labels of your own. Then link them the wrong
way round, with the baby as the father, and ask for your warnings.

```sh
infant=$(api $study/records | field '["records"][0]["entries"][0]["id"]')
father=$(api $study/records | field '["records"][0]["entries"][1]["id"]')
api $study/people/young-john -X PUT --json "{\"entries\": [$infant]}"
api $study/people/his-father -X PUT --json "{\"entries\": [$father]}"

api $study/households/first -X PUT --json '{"husband": "young-john", "children": ["his-father"]}'
api $study/warnings
```

A warning names the people concerned, and the entries that it rests on.

```json
{"warnings": [
  {"kind": "parent_too_young", "people": ["young-john", "his-father"], "entries": [496, 497],
   "message": "young-john wasn't yet 14 when his-father was born."}
]}
```

Mend the household, and the warning goes. Then close the study, and see how you did. That one true
link earns 2 points, and the debrief lists what else your records could have told you.

```sh
api $study/households/first -X PUT --json '{"husband": "his-father", "children": ["young-john"]}'
api $study/warnings

api $study/close -X POST
api $study/standings
api $study/debrief
```

To run a game for a class, open a study as Ann did, and have each player sign up and join it with
`POST /studies/:id/players`. It closes by itself when its days are up.

## Routes

`POST /join` and `POST /login` take a `name` and a `password`, and return the `token` that the other
routes need. A token lasts 30 days, however often it's used, and logging in again gives a new one.
`POST /logout` ends just the token that it's sent with. `DELETE /me` deletes the account, and once a
login is ten minutes old it needs the body `{"password": "…"}`.

| Route | What it does |
|-|-|
| `POST /studies` | Opens a study and joins it. It takes a `title`, `days` (1 to 90, or else 14) and `searches_per_day` (1 to 20, or else 5) |
| `GET /studies` | Lists studies, newest first and 50 to a page. Pass a page's `next` as `?from=` |
| `GET /studies/:id` | Its terms and its players' names |

The rest are under `/studies/:id`.

| Route | What it does |
|-|-|
| `POST /players` | Joins the study |
| `GET /catalog` | The family's surname, and which volumes survive |
| `POST /searches` | Orders a search, and returns the records that it finds |
| `GET /searches`, `GET /records` | Your searches and how many are left today, and the records that you hold |
| `PUT` or `DELETE /people/:label` | A person in your tree, with their `entries` |
| `POST /people/:label/merge` | Merges the person whose label is `duplicate` into this one |
| `PUT` or `DELETE /households/:label` | A `husband`, a `wife` and their `children`, by label. Each may be left out |
| `GET /tree`, `GET /warnings` | Your tree, and what's impossible in it |
| `POST /close` | Closes the study early, if you opened it |
| `GET /standings`, `/score`, `/family` | After the close: everyone's points, your own in detail, and the real family with every surviving record |
| `GET /debrief` | After the close, where your points went |
| `PUT`, `DELETE` or `GET /sharing` | Shares your debrief with the convener, takes it back, or says whether it's `shared` |
| `GET /class`, `GET /debrief?player=NAME` | After the close, for the convener: those who share, and one of their debriefs |
| `DELETE /players/me` | After the close, deletes your work and your place in the standings, and ends your sharing |

A label is 1 to 40 lower-case letters, digits and hyphens, of your own choosing. A query parameter
that a route doesn't know is ignored.

## How to play

**Searches.** Name a `register` (`baptisms`, `marriages`, `burials` or `census`) and up to 25 years,
`from` and `to`. Add a `parish`, a `forename` or both. The parishes lie along a river, and people
move between neighbors: `aldwick`, `brindle`, `coldmere` (where the family begins), `dunstoke` and
`elmsey`. The forenames are `john`, `william`, `thomas`, `richard`, `mary`, `elizabeth`, `ann` and
`sarah`. Their index knows that "Wm." and "Gulielmus" are William, but misses a slip of the pen, and
doesn't list the relatives in a baptism, a marriage or a burial.

**Records** may give an age, which is often rounded. An age that's written as under 15 is at most a
year out, and any other at most five, so someone of 19 may be written as 15. Children are baptized
in the year of their birth, and are often named for a grandparent, or for a sibling who died. Trades
help to tell namesakes apart. The censuses of 1841 to 1891 show whole households, so they're a good
place to start.

**Warnings** point out two baptisms or burials, ages that can't agree, life after burial, parents
too young, too old or dead, spouses who died as children, and the like. Each names the entries that
it rests on. They don't stop you or cost points, and a tree with none can still be wrong.

The age of a groom, a bride or the deceased also limits the dates of the father or husband who is
named for them. So you're warned if you give a man baptized in 1702 the father's entry at a baby's
burial in 1872, even if the baby isn't in your tree.

A clash that only shows across several links, such as a mother whose children are 40 years apart,
gets `dates_cannot_fit`, even if the people in between have no entries. It names just those who take
part, and its message goes through the links with their years. If their links can't fit whatever
the years are, it gives the gap instead, and names no entries.

**Scoring** takes each of your people to be whoever most of their entries are really about.

| Points | For |
|-|-|
| +1 | Each of that person's entries, after the first |
| −1 | Each entry that's really someone else's |
| +2 | Each true link, of parent and child or of husband and wife, that some surviving record states |
| −2 | Each false link |

A true link with no surviving record neither earns nor costs. If you split one real person into
several, the part with the most of their entries is the *principal*, and the rest are *duplicates*.
Only the principal earns points for links.

## Merging two people

Say that `john-1` and `john-2` turn out to be one man. While the study is open, merge the duplicate
into the one whom you want to keep. The short game's study has closed, so this opens another.

```sh
study=/studies/$(api /studies --json '{"title": "Two Johns"}' | field '["id"]')
api $study/people/john-1 -X PUT --json '{"entries": []}'
api $study/people/john-2 -X PUT --json '{"entries": []}'
api $study/households/first -X PUT --json '{"husband": "john-2"}'

api $study/people/john-1/merge --json '{"duplicate": "john-2"}'
api $study/tree
```

The merge gives 204. `john-1` keeps his place among your people, and has his own entries and then those
of `john-2`, whose label is free again. He also takes the duplicate's place in each household, as a
spouse or a child. If both were children of the same parents, he stays where he is, and the duplicate
is dropped. Households are never combined or deleted, and warnings don't stop a merge.

A refused merge changes nothing.

| Refusal | When |
|-|-|
| 404 | Either label isn't in your tree |
| 400 | It's the same label twice |
| 409 `own_spouse` | They're husband and wife |
| 409 `already_a_child` | They're children of different parents, so take one out of their household first. A parent who is left out matches only one who is left out |
| 409 `own_ancestor` | One is descended from the other |

## Reading a debrief

Say that you held just the baptisms of Ann and Mary, which both name their parents, John and Sarah.
You drew a John for each baptism, married both to Sarah, and gave each his own daughter.

```json
{
  "points": 9, "possible_points": 14, "within_reach": 12,
  "people": [
    {"person": 0, "name": "John Webb", "born": 1770, "label": "john-1",
     "duplicates": ["john-2"], "misplaced": [], "unplaced": [], "cost": 1}
  ],
  "missed_links": [
    {"first": {"person": 0, "name": "John Webb", "born": 1770, "label": "john-1"},
     "bond": "parent_of",
     "second": {"person": 3, "name": "Mary Webb", "born": 1802, "label": "mary"},
     "record": 0, "reason": "drawn_to_duplicate"}
  ],
  "false_links": [],
  "inferred_links": [],
  "best_volumes": [
    {"register": "marriages", "parish": "aldwick", "from": 1775, "to": 1799, "survives": true, "gain": 2}
  ]
}
```

Start at `within_reach`, which is what `possible_points` would be if your records were the whole
archive. Add the inferred links and take away the costs, and you have your points. Here that's 12,
less 1 for the second John and 2 for the link that you drew to him. The other 2 possible points were
in a volume that you never ordered.

Each real person has their id in `/family` as `person`. Their `label` is that of their principal,
and is left out if nobody in your tree is taken to be them.

| List | Points | What's in it |
|-|-|-|
| `people` | −`cost` | Those whose held entries cost you points, costliest first and then by id. It's 2 for each entry that's `misplaced` under someone else's `label`, and 1 for each of their `duplicates` and each `unplaced` entry. It's 1 less if they have no label, since a first entry earns nothing |
| `missed_links` | −2 each | Links that your records state, and that earned nothing. `record` is your earliest that states it, and then the lowest id |
| `false_links` | −2 each | Links that aren't true, with the labels that you drew them between. `truth` is the second's real parents, or real spouses for a couple |
| `inferred_links` | +2 each | Links that earned points, although no record of yours states them |
| `best_volumes` | | The five volumes, at most, that were most worth ordering. `gain` is how far `within_reach` would rise with all of that one volume. Ties are in the catalog's order |

Links are in order of the first's id, and then the second's. A missed link's `reason` is the first
of these that applies:

| Reason | Meaning |
|-|-|
| `not_in_tree` | One of the two has no label |
| `drawn_to_duplicate` | You drew it as it should be, but to a duplicate |
| `swapped` | You drew the husband as the wife |
| `not_drawn` | Both are in your tree, but the link isn't |

**Sharing.** Your debrief is yours alone until you `PUT /sharing`, which you may do or undo before or
after the close. Once the study has closed, its convener can then read it with `?player=` and your
name. It shows your labels and many of the entries that you held.

The convener's `/class` lists the `players` who share, in the standings' order, with their `points`
and `within_reach`. Its `hardest` is the ten real people, at most, whose `cost` adds up to most in
those players' debriefs. Anyone but a convener who is still in the study gets 403 `not_convener` for
either, and before the close the convener gets 409 `still_open`. A name that isn't sharing gets 404.

## What's proved

The compiler proves each of these for every input, within the limits at the end of this section.

**Your searches and your tree**
- A search is refused only if it's new, and either the day's allowance is spent, or its volumes are
  lost and it would have found nothing.
- Saving a person is refused only for an entry that you don't hold or have given to someone else, or
  for a full tree.
- No entry is listed under two people, and giving one person entries never takes any from another.
- Nobody is their own ancestor, through any number of generations. That holds because it's checked
  on every call that saves a household or merges two people.
- A merge loses no entry or link, and adds none. What was the duplicate's is the kept person's, the
  duplicate is gone, and the other people stay in their order.
- Spouses can't be merged, and nor can children of different parents. A refused merge changes
  nothing.
- No warning is listed twice.
- Rounding never moves an age in the records by more than a fixed margin.

**Every change that's saved** (src/state.stet). These are also checked as each change is made.
- A player never gets more searches on one UTC day than the study allows, and no search is lost or
  altered. Before the close, their searches and tree can only be deleted with their account.
- A tree takes only entries from records that its player's searches found, and a search is saved
  with just what it found.
- Players change only their own searches and trees, and after the close can only delete them.
- A study keeps its convener and allowance, its deadline is never put off, only its convener ends
  it early, and it never reopens.
- Nobody can take another player out of a study, or delete one that has another player in it.
- Nobody else can start or end a player's sharing. They have to be in the study, and leaving
  ends it.
- An archive and its answers are never rewritten, and last as long as their study.
- No study is given a title that's only white space or has a control character.

**What a player can learn** (src/secrecy.stet and src/access.stet)
- The real family and the whole archive can't be read until the study has closed.
- Until then, your catalog, records and warnings, and whether a search or a person is refused, don't
  depend on the real family, or on records that you haven't ordered. A search that's accepted tells
  you only of the records that match it.
- Only a convener who is still in the study can get another player's debrief, after the close, and
  only by asking for someone who is sharing. It's made from that player's own searches and tree,
  and nobody else's.
- The same goes for the class, which is made only from the work of those who share. Each row has
  one of their names, with that player's own points.

**A score** (src/scoring.stet)
- It demands each relationship that a surviving record states, once, and no other. You earn for one
  exactly if your tree draws it, and not by way of a duplicate.
- Each false link is listed as wrong, once, and no true one is. A link to someone with no entries
  doesn't count as false, and nor does a true couple with the husband and wife swapped.
- Each person is taken to be whoever most of their entries are about, and their other entries are
  misplaced. If you split a real person, exactly one part is the principal, and no other is larger.
- The points add up as in the table under "Scoring", and everyone is marked out of the same total.
- Drawing or leaving out a true link that has no surviving record never changes the points.

**A debrief** (src/debrief.stet)
- Its `points` and `possible_points` are the score's.
- `within_reach`, plus the inferred links, less all the costs, is its `points`, provided that no two
  entries have the same id.

**The limits of these proofs**
- They're about calls that don't panic, and they take the store's library on trust.
- What was saved before a rule was added may still break it, as an old title may.
- The proofs of what a player can learn trust src/state.stet and src/access.stet, where a mistake
  could hand out the answers or a player's work without failing a proof. They don't cover the
  request that invents the archive, or how long a reply takes, or what your own records imply: their
  ids give away roughly how large the archive is.

## What's only tested

None of these is proved, so a mistake could get past the tests.

**The server**
- A valid request gets to the proved code as it was sent, and the answer gets into the reply.
- Saved work survives crashes, disk faults and requests that race.
- The request that invents an archive gives none of it away.
- The right characters count as white space or control characters in a title.
- An archive has no record from a lost volume, a study has at most 100 players, and a member is in
  at most 50 studies. The server also checks these three as it runs.

**The records**
- The invented families are plausible, and the real one gets no warnings and full marks.
- The answers say truly who each entry is about, and no two entries have the same id.
- The margin is one year on an age that's written as under 15 and five on any other, and the
  warnings allow for it.

**Your searches and your tree**
- A search finds the right records, and all of them.
- Only a real loop is refused for making someone their own ancestor.
- A merge that's allowed goes through, and leaves entries and children in the right order.
- The right lives get a warning, and it names the right people and entries. For dates, that's tested
  against a model that tries every year of birth and death, in families of up to eight.

**Scores, debriefs and the class**
- Each kind of record states the right relationships.
- Ties are settled as NOTES.md says, the points don't exceed the total, and the standings are right.
- The parts of a debrief are right, since only their sum is proved. `within_reach` itself, the people
  and links that are listed, their costs and other details, and the best volumes are tested against
  a plain model.
- Nobody who shares is refused to the convener, left out of the class or listed twice.
- The class's order, its `within_reach` and its `hardest` are right. Those are tested by examples.
