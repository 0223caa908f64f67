# Kinship terms for the clan book

This program tells the editors of a Chinese genealogy what one person in it calls another. It traces
the family path between the two, and looks that path up in the editors' own table of terms. It does
so once in the birth line and once in the adoptive line, and it never guesses who is elder.

It replaces the editors' older Python function, which goes by generation distance and takes record
numbers for birth order. It can list the labels that the older function got wrong, and it can list a
person's children for the end of their entry in the book.

## Getting started
Run `stet build`, which needs Python 3.11 and a C compiler. It writes the program to tmp/main. If you
move the program, keep tmp/main.foreign beside it.

The program reads two files, a clan and a table of terms. The examples use book/clan.csv, which has
40 people, and book/terms.csv. Those two and legacy/kinship.py are invented, and stand for the
editors' own.

### Look up a term
Give the speaker and then the relative, each by record number or by name. A name that several people
share has to be given as a number.

    $ tmp/main term book/clan.csv book/terms.csv 陈永和 陈文义
    陈永和 #35 → 陈文义 #4
      birth line: 伯祖父, 2 generations above
        father 陈世宁 #18 > father 陈文礼 #3 > brother 陈文义 #4 (older than 陈文礼 #3)
      adoptive line: 祖父, 2 generations above
        father 陈世宁 #18 > adoptive father 陈文义 #4

Each term comes with the path behind it. The two lines differ here because 陈永和's father was adopted
by 陈文义. When they're the same, they're printed once, as `both lines`. If the table has no term for a
path, the answer gives the words of the row that would name it.

### Check the older function's labels
`compare` goes through every pair in both directions, and lists the corrections. `--from` keeps to
one speaker, and `--all` lists the other pairs too. This example shows one correction and the totals.

    $ tmp/main compare book/clan.csv book/terms.csv --from 陈世安 | sed -n '6,9p;$p'
    陈世安 #17 → 陈文仁 #5
      old label: 叔父 (corrected)
      both lines: 伯父, 1 generation above
        father 陈文礼 #3 > brother 陈文仁 #5 (older than 陈文礼 #3)
    39 compared: 10 confirmed, 21 corrected, 8 not in the table

A label is *corrected* if the table gives any other term in either line, and *not in the table* if
it gives no term at all. So a label that's right in one line is *confirmed* if the other has no
term. Every pair of 1,000 people takes about 4 seconds, and can print 500 MB of corrections.

`compare` stops if the older function raises an error or returns anything but text. It also asks
that function about each speaker paired with themselves. It doesn't use that label, but it still
fails if the result isn't text.

### List a person's children
`children` takes a man or a woman, and needs no table of terms.

    $ tmp/main children book/clan.csv 陈文义
    陈文义 #4
      birth line:
        daughter: 陈世兰 #23
      adoptive line:
        son: 陈世宁 #18 (adopted)
        daughter: 陈世兰 #23

Sons come before daughters, and children by different wives or husbands go in one list. A child who
wasn't born to the person is marked `(adopted)`.

Two or more are headed `sons, eldest first:` or `daughters, eldest first:` if the dates and ranks
show that each is elder than the next. **Otherwise the heading says `order unknown`.** Such a row
still has nobody before someone known to be elder, but the rest of its order means nothing, so add
the missing dates or ranks before copying it into the book.

    $ tmp/main children book/clan.csv 陈世康
    陈世康 #20
      both lines:
        sons, order unknown: 陈永清 #36, 陈永明 #37

### If a command fails
A command exits with 2 for a mistake in a file or an argument, and says what the mistake is. It
exits with 1 if the older function fails or the output can't be written. Otherwise it exits with 0,
even if there are corrections.

## Writing the files
Both files are CSV in UTF-8. All of the columns below have to be there except `distance`, and any
others are ignored. So are spaces and invisible marks around a cell, including full-width ones.

### The clan
| Column | Holds |
|-|-|
| number, name, sex | A unique record number, a name, and M or F |
| generation | The book's generation number, which only the older function reads |
| born | 1902, 1902-03 or 1902-03-15, in any one calendar, or blank if it's unknown |
| rank | 1 for the birth father's first son or first daughter, and so on, or blank |
| father, mother | The birth parents' numbers, or blank |
| adoptive_father, adoptive_mother | If either is given, these replace both parents in the adoptive line |
| spouses | Numbers with spaces between. A marriage needs to be on only one of the two records |

**Dates.** A year is written with three or four digits, and is from 1 to 9998. So the year 38 is
`038` or `0038`, and `9999` and `02-03-15` are refused.

If a person and their birth father or birth mother both have a date, the child's year must be 10 to
100 years after that parent's, with both ends included. Only the years count. Adoptive parents
aren't checked, since an heir may be given to a man who is long dead, and nothing is checked across
a parent with no date. A wrong date within these limits can't be caught, and may give a wrong elder
or younger.

**Ranks.** Ranks count every son, or every daughter, even those who died young. They may have gaps,
since not every child has a record. A clan is refused if the ranks of a birth father's sons, or of
his daughters, repeat or contradict their dates, or would do so however the blank ones were filled
in. So a son with no rank can't be dated before rank 1, or between ranks 1 and 2.

**Adoptions.** An adoption by one parent replaces both. So when a son is adopted by his father's
other wife, give the birth father as `adoptive_father` too, or he'll have no father in the adoptive
line.

**Marriages.** A marriage to one's birth father or birth mother is refused, whichever record lists
it. Any other two people may marry, such as an adopted daughter and a son of the house.

### The table of terms
The table has the columns `path` and `term`. A path lists the steps from the speaker to the relative.

    path,term
    father > elder brother,伯父
    father > younger brother,叔父
    father > brother,伯叔父

- A step is father, mother, son, daughter, brother, sister, husband or wife.
- `elder` or `younger` compares a person with the latest one of that generation earlier on the
  path. So `father > brother > elder son` is a cousin who is older than the speaker. A row with
  neither word also fits when the order is unknown.
- `adoptive`, as in `adoptive father` or `elder adoptive brother`, fits only a step across an
  adoption. A step without it fits either kind.

**General rows** name distant kin. `father+` and `son+` mean one or more of that step, by birth or
adoption. A row may have each once, with `father+` first, and they take no other word. A row with no
`+` is *exact*.

    path,term,distance
    father+ > brother > son+ > elder son,族兄,same
    father+ > brother > son+ > younger son,族叔,1 above
    father+,远祖,5+ above
    father > father,祖父,

- `distance` is where the relative stands from the speaker: `same`, `N above` or `N below`, with N
  from 1 to 999. `N+ above` and `N+ below` mean N or more. A general row needs one, and an exact row
  may leave it blank.
- A general row stands for every exact row that it can be spelled out as at its distance. So that
  族叔 is younger than the speaker's father, and doesn't fit if their order is unknown.
- A row is refused if it could never fit at its distance, like `father` at `same`, or that 族兄 row at
  `1 below`, where there's nobody to be older than.
- A general row is refused if one earlier general row hides it: that one has the same steps and `+`
  signs, asks for no more order or adoption, and covers all of its distance. Other overlaps with a
  general row are accepted, so a row may never be used if exact rows, several general rows or one
  that's written differently take all of its paths.

book/terms.csv names the whole male line at any distance: each man, his wife and his daughter, and
each ancestor's mother. It also names them for a wife, including her husband's children by another
wife and his male line below them, whom she calls just as he does.

## How a term is chosen
### Which path
Two people may be related in several ways. The closest path by descent is always given, and so is the
closest by marriage, unless it's longer. The closer path has fewer links between parent and child or
husband and wife. If those are equal, it has fewer links between mother and child, so the father's
side comes first.

The table has no say in which path is closest. **So a closer path with no term hides a longer one
that has a term.** Suppose that your mother's sister married your father's brother, and the table has
a row for `father > brother > wife` but none for `mother > sister`. You then have no term for her, and
`compare` counts her label as not in the table. Add a row for the closer path to give her one.

Paths that tie are all given if they have up to six links, or if the table has a row that starts
with their steps, with any `+` spelled out. The other ties have no term and can run to millions, so
one stands for the rest at its distance in generations.

### Which row
The first exact row that fits the path is used, even if a general row is above it. Otherwise the
first general row that fits is used, and the answer gives its line in the file, as in
`both lines: 族兄, same generation (general row, line 2)`.

### Brothers and sisters
A brother or a sister has the same father in that line. Two children of one mother are also brothers
or sisters if neither has a father in the line, as when a woman adopts alone. If either has one, a
child of the same mother alone is `mother > son` or `mother > daughter`.

So a mother's children by two men are called 兄 and so on if neither man is in the clan, and full
siblings are called 同母兄 if only one's record gives their father. The records can't settle this.

### Elder and younger
One person is *known* to be elder than another in just two ways. Either their two dates settle it,
however the missing months and days are filled in, or their two ranks do. Order isn't inferred
through a third person, or from the order of their fathers.

Ranks only compare two sons, or two daughters, of one recorded birth father. So only dates order a
sister and a brother, an adopted child among the new siblings, or children who have no father in the
clan. Rank 1 is elder than a blank rank, and no other rank says anything against a blank one.

## What is proved, and what is only tested
What's proved holds for every clan and table. What's only tested has been tried on examples, and
much of it also on generated clans against a slow, plain model. The proofs start once the files'
cells have been read, and end before the answer is put into words, so reading and wording are only
tested. Nothing proves that the program won't crash, or run out of time or memory.

**The clan.** It's proved that the clan has just the sexes, dates, ranks, parents and marriages that
the records give, and that no term comes from one that breaks the limits on years, on a parent's age
or on marrying a parent. The last two checks are proved to refuse no other clan. For ranks, it's
proved that one family's blank ranks pass just if they can be filled in. Gathering the family,
checking its given ranks and naming the child at fault are only tested. So are the number of digits
in a year, the other refusals, and that a sound clan is accepted.

**The path.** It's proved that each path is real, keeps to its line and is one of the closest, and
that its steps name the right people, kin and adoptions. Two people who are linked always get a path.
No closest path is missed, unless it has more than six links and no term, and then another of the
same length and distance is given. It's only tested that no path is given twice, that just one
stands for the other ties, and that paths come in the right order.

**The term.** It's proved that the term comes from the row that "Which row" describes, and that
there's none only if no row fits. A row fits only a path that has its steps and is at its distance,
and a step says elder or younger only if that's known. Adding general rows never changes or removes a
term that an exact row gave. Keeping the table's rows in the file's order, and refusing bad rows, are
only tested. Tests check that book/terms.csv covers the male line, and that its terms imply an order
just where their rows ask for one, but nothing checks that they're good Chinese usage.

**Answers that have to agree.** It's proved that renumbering or reordering the records changes no
term or distance, and that an adoption changes none in the birth line. It's also proved that if a
path goes up two generations, the reverse lookup has one in the same line that goes down two, and so
for any number. It's only tested that renumbering keeps the terms in the same order, and that an
adoption doesn't change which long tie the birth line shows.

**`compare`.** It's proved that a run which succeeds has compared each speaker with everyone else, by
the label that Python returned for that pair. A label is corrected just if a term that was found
differs from it, and each correction is handed over to be printed with its paths. The totals, and
what the Python function is told of each record, are only tested. That it returned text for each
person is checked on every run.

**`children`.** It's proved that each line lists every child that the person has in it, once, and
nobody else, with the right sex and the right mark for an adoption. The sorting is only tested. But
each row is checked on every call after it's sorted, and it's proved that this check calls it eldest
first just if each child is known to be elder than the next. The row is then in the true order, so
long as the dates and ranks are true.

Finding the people that the command line names, and the time taken on large clans, are only tested.

## Working on the code
`stet prove` checks the proofs, and `stet prove --list-claims` lists what they claim.
`stet test --scripts` runs the tests, and then the scripts in test/, which try the built program.

The program is in src/, and starts in src/main.stet. Nothing in src/proofs/ runs. A rule that one
file decides has its tests beside that file, so those of ranks.stet are in ranks.tests. A rule that
spans several files has its tests in src/tests/. The plain model, and the generators of clans and
tables, are in src/tests/helpers/.

| Rule | Where in src/ |
|-|-|
| Reading the cells | sheet.stet, records.stet, table_reader.stet, distance.stet |
| Record numbers | linking.stet |
| A parent's age, marrying a parent, being one's own ancestor | parentage.stet, proofs/parentage.stet |
| Ranks that can't be true | ranks.stet |
| Which mistake in a clan is reported | book.stet |
| Rows that are refused | row_faults.stet |
| Which path | search.stet, ties.stet, proofs/routes.stet |
| A path's steps, and brothers and sisters | steps.stet, siblings.stet |
| Dates, and elder and younger | birth.stet, tests/elder_and_younger.tests |
| Which row | terms.stet |
| General rows | proofs/general_rows.stet, tests/general_rows.tests |
| Keeping the two lines apart | tree.stet, proofs/renumbering.stet, tests/adoption.tests |
| Renumbering | proofs/renumbering.stet, tests/renumbering.tests |
| The reverse lookup | proofs/reversal.stet, tests/reversal.tests |
| `term` | kinship.stet, report.stet |
| `compare` | comparison.stet, old_terms.stet |
| `children` | children.stet, birth_order.stet |
| Naming a person on the command line | main.stet |
| The wording of book/terms.csv | tests/shipped_table.tests |
