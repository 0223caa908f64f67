# Kinship terms for the clan book

Says what one person in a Chinese genealogy calls another. It traces the family path between them
and looks that path up in the editors' table, once in the birth line and once in the adoptive line.
It also checks the labels from the editors' older Python function, legacy/kinship.py, which goes by
generation distance and takes record numbers for birth order. And it lists a person's children, for
the end of their entry in the book.

Build it with `stet build`, which needs Python 3.11 and a C compiler. Keep tmp/main.foreign beside
the program. book/ has an invented clan of 40, and a table of terms.

## Looking up a term
Give each person by record number or by name.

    $ tmp/main term book/clan.csv book/terms.csv 陈永和 陈文义
    陈永和 #35 → 陈文义 #4
      birth line: 伯祖父, 2 generations above
        father 陈世宁 #18 > father 陈文礼 #3 > brother 陈文义 #4 (older than 陈文礼 #3)
      adoptive line: 祖父, 2 generations above
        father 陈世宁 #18 > adoptive father 陈文义 #4

## Listing a person's children
`children` takes a man or a woman, by number or by name, and needs no table of terms.

    $ tmp/main children book/clan.csv 陈文义
    陈文义 #4
      birth line:
        daughter: 陈世兰 #23
      adoptive line:
        son: 陈世宁 #18 (adopted)
        daughter: 陈世兰 #23

Sons come before daughters, and children by different wives or husbands go in one list. A child who
wasn't born to the person is marked `(adopted)`. If the two lines read the same, they're printed
once, as `both lines`.

Two or more are headed `sons, eldest first:` or `daughters, eldest first:` if the dates and ranks
show that each is elder than the next. **Otherwise the heading says `order unknown`,** since birth
order is never guessed. Such a row still has nobody before someone known to be elder, but the rest
of its order means nothing, so add the missing dates or ranks before copying it into the book.

    $ tmp/main children book/clan.csv 陈世康
    陈世康 #20
      both lines:
        sons, order unknown: 陈永清 #36, 陈永明 #37

## Comparing with the older function
`compare` goes through every pair in both directions, and lists the corrections. `--from` keeps to
one speaker, and `--all` lists the other pairs too.

    $ tmp/main compare book/clan.csv book/terms.csv --from 陈世安 | sed -n '6,9p;$p'
    陈世安 #17 → 陈文仁 #5
      old label: 叔父 (corrected)
      both lines: 伯父, 1 generation above
        father 陈文礼 #3 > brother 陈文仁 #5 (older than 陈文礼 #3)
    39 compared: 10 confirmed, 21 corrected, 8 not in the table

A label is *corrected* if the table gives any other term in either line, and *not in the table* if
it gives no term at all. So a label that's right in one line is *confirmed* if the other has no
term. Every pair of 1,000 people takes about 4 seconds, and can print 500 MB of corrections.

The exit code is 0 even if there are corrections. It's 2 for a mistake in a file or an argument,
and 1 if the older function raises an error or returns anything but text, or the output can't be
written. `compare` also asks the older function about each speaker paired with themselves. It doesn't
use that label, but it still fails if the result isn't text.

## The files
Both are CSV in UTF-8. All of the columns below have to be there except `distance`, and any others are
ignored. So are spaces and invisible marks around a cell, including full-width ones.

| Clan column | Holds |
|-|-|
| number, name, sex | A unique record number, a name, and M or F |
| generation | The book's generation number, which only the older function reads |
| born | 1902, 1902-03 or 1902-03-15, in any one calendar, or blank if it's unknown |
| rank | 1 for the birth father's first son or first daughter, and so on, or blank |
| father, mother | The birth parents' numbers, or blank |
| adoptive_father, adoptive_mother | If either is given, these replace both parents in the adoptive line |
| spouses | Numbers with spaces between. A marriage needs to be on only one of the two records |

**Ranks count every son, or every daughter, even those who died young.** They may have gaps, since
not every child has a record. A clan is refused if the blank ranks of a birth father's sons, or of
his daughters, can't be filled in without repeating a rank or contradicting their dates. So a son
with no rank can't be dated before rank 1, or between ranks 1 and 2. The message names one such child.

Rank 1 is elder than each other child of that sex and birth father, ranked or not. No other rank says
anything against a blank one. Only dates order a sister and a brother, or an adopted child among the
new siblings.

An adoption by one parent replaces both. So when a son is adopted by his father's other wife, give
the birth father as `adoptive_father` too, or he'll have no father in the adoptive line.

A year is written with three or four digits, and is from 1 to 9998. So the year 38 is `038` or
`0038`, and `9999` and `02-03-15` are refused.

If a person and their birth father or birth mother both have a date, the child's year must be 10 to
100 years after that parent's, with both ends included. Only the years count. Adoptive parents
aren't checked, since an heir may be given to a man who is long dead, and nothing is checked across
a parent with no date. **A wrong date within these limits can't be caught,** and may give a wrong
elder or younger.

A marriage to one's birth father or birth mother is refused, whichever record lists it. Any other
two people may marry, such as an adopted daughter and a son of the house.

The table has the columns `path` and `term`, and the first exact row that fits is used.

    father > elder brother,伯父
    father > younger brother,叔父
    father > brother,伯叔父

- A step is father, mother, son, daughter, brother, sister, husband or wife. A brother or a sister
  has the same father in that line, or the same mother if neither has a father in it, as when a woman
  adopts alone. If either has one, a child of the same mother alone is `mother > son` or
  `mother > daughter`.
- **So a mother's children by two men are called 兄 and so on if neither man is in the clan,** and
  full siblings are called 同母兄 if only one's record gives their father. The records can't settle
  this. Ranks count only under a recorded birth father, so only dates order children who have none.
- `elder` or `younger` compares a person with the latest one of that generation earlier on the
  path. So `father > brother > elder son` is a cousin who is older than the speaker. A row with
  neither word also fits when the order is unknown.
- `adoptive`, as in `adoptive father` or `elder adoptive brother`, fits only a step across an
  adoption. A step without it fits either kind.

**General rows** name distant kin. `father+` and `son+` mean one or more of that step, by birth or
adoption. A row may have each once, with `father+` first, and they take no other word.

    path,term,distance
    father+ > brother > son+ > elder son,族兄,same
    father+ > brother > son+ > younger son,族叔,1 above
    father+,远祖,5+ above
    father > father,祖父,

- `distance` is where the relative stands from the speaker: `same`, `N above` or `N below`, with N
  from 1 to 999. `N+ above` and `N+ below` mean N or more. A general row needs one. Any other row is
  *exact*, and may leave it blank.
- A general row stands for every exact row that it can be spelled out as at its distance. So that
  族叔 is younger than the speaker's father, and doesn't fit if their order is unknown.
- An exact row that fits always wins, even from lower in the table. Otherwise the first general row
  that fits is used, and the answer gives its line in the file:
  `both lines: 族兄, same generation (general row, line 2)`.
- A row is refused if it could never fit at its distance, like `father` at `same`, or that 族兄 row at
  `1 below`, where there's nobody to be older than.
- A general row is refused if one earlier general row hides it: that one has the same steps and `+`
  signs, asks for no more order or adoption, and covers all of its distance. **Other overlaps with a
  general row are accepted,** so a row may never be used if exact rows, several general rows or one
  that's written differently take all of its paths.

book/terms.csv names the whole male line at any distance: each man, his wife and his daughter, and
each ancestor's mother. It also names them for a wife, including her husband's children by another
wife and his male line below them, whom she calls just as he does.

**Which path.** The closest by descent is always given, and the closest by marriage too unless it's
longer. The closer path has fewer links between parent and child or husband and wife, or else fewer
between mother and child, so the father's side comes first. Paths that tie are all given if
they have up to six links, or if the table has a row that starts with their steps, with any `+`
spelled out. The other ties have no term and can run to millions, so one stands for the rest at its
distance in generations.

## What's proved, and what's tested
The proofs hold for every clan and table, within these limits:
- Reading the files' cells and wording the answers are only tested. So is keeping every row of the
  table, in the file's order.
- Nothing proves that the program won't crash or run out of time or memory.
- In the proofs and tests, a person is *known* to be elder than another in just two ways. Either
  their two dates settle it, however the missing months and days are filled in, or they're sons, or
  daughters, of one birth father and their two ranks settle it, however a blank one is filled in.

Proved:
- **The clan is what the records say.** It has each sex, date, rank, parent and marriage in them,
  and no others. A marriage counts on both sides, and a rank is counted under the birth father.
- **A term only comes from a clan whose dates and marriages pass these checks:** each year is from 1
  to 9998, a dated child is 10 to 100 years after each dated birth parent, and nobody is married to
  a birth parent. The last two checks refuse no other clan. That a year has to be written with three
  or four digits is only tested, on every string of up to five digits.
- **The check of blank ranks passes one father's sons, or his daughters, just if the blanks can be
  filled in.** Gathering those children, the earlier check of the ranks that are given, and which
  child is named are only tested.
- **Each path is real, keeps to its line, and is one of the closest,** as "Which path" has it. In
  the birth line no step is adoptive, and in the adoptive line an adopted person's only parents are
  the adoptive ones.
- **No closest path is missed,** unless it has more than six links and no term. Then another like
  it is given, of the same length and generation. Two people who are linked in a line always get a
  path in it.
- **The steps describe the path.** Each names the right kin and person, with brothers and sisters as
  "The files" has them, and says adoptive just if it crosses an adoption. Elder and younger refer to
  the latest person of that generation on the path.
- **Birth order isn't guessed.** A step says elder or younger only if that's known. A row of the table
  that says elder or younger is used only if the step says the same.
- **A term is that of the first exact row that fits the steps, or else of the first general row,**
  and there's none only if no row fits. A general row's line comes with its term.
- **A general row gives its term only to a path that has its steps and is at its distance.** A
  closest path that it fits is always given, however long.
- **Adding general rows never changes or removes a term that an exact row gave.**
- **Renumbering or reordering the records neither adds nor removes a term** between two people, and
  changes no distance in generations.
- **Adding or removing an adoption changes no term or distance in the birth line.**
- **The reverse lookup finds the way back.** If a path goes up two generations, the reverse lookup
  has one in the same line that goes down two, and so for any number. It's the same path backwards,
  unless the way back has more than six links and no term.
- **`compare` misses no correction.** If it succeeds, it has compared each speaker with everyone
  else, by the label that Python returned for that pair. A label is corrected exactly when a term
  that was found differs from it, and each such pair is handed over to be printed with its paths.
- **`children` lists every child that the person has in a line, once, and nobody else.** Each is
  among the sons or the daughters by their sex, and is marked adopted just if not born to the person.
- **A row of children is called eldest first just if each is known to be elder than the next.** Then
  it's in the true order, so long as the dates and ranks are true. The row is checked on every call,
  after it's sorted, and that check is proved. The sorting is only tested.

Only tested, on generated clans:
- All that `term` and `compare` print, including the totals, against a plain search of every walk.
- All that `children` prints, against the true order of birth. A row whose order is unknown reverses
  no pair whose order is known, and no other order of it could have been called eldest first.
- Generated general rows give the terms and lines, and keep the ties, that spelling them out does.
- A general row is accepted just if some exact row that it stands for is.
- No path is given twice, and renumbering doesn't change the order of the terms.
- Of the ties that may be dropped, just one of each kind is given at each distance.
- An adoption doesn't change which of the long ties is shown in the birth line.
- A clan is refused for its ranks just if they can't be true, against a search of every way to fill
  them in. A child who is named for a blank rank is one who doesn't fit.
- Sound clans are accepted. Nothing proves that a sound file gets past all of the checks.
- A refusal for a parent's date or for a marriage gives the right line, and names both people.
- A path, written as a row of the table, is accepted and names that path.
- Extra columns, and spaces around cells, change nothing that's read.

Tested by example: reading the cells, keeping the table's rows in order, the other refusals, finding
the people that the command line names, the order of the paths, the Python function and what it's
told of each record, and time on large clans. That Python returned text for each person is
checked at run time. Tests check that the terms in book/terms.csv imply an order just where their
rows ask for it, and that they cover the male line at up to 12 steps up and down, and at 1,200. But
nothing checks that they're good Chinese usage.

Nothing in src/proofs/ runs. There routes.stet defines the closest paths, and renumbering.stet,
reversal.stet and general_rows.stet state those rules. src/ties.stet says which ties may be dropped.
`stet prove --list-claims` lists every claim.
