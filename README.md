# Kinship terms for the clan book

Says what one person in a Chinese genealogy calls another. It traces the family path between them
and looks that path up in the editors' table, once in the birth line and once in the adoptive line.
It also checks the labels from the editors' older Python function, legacy/kinship.py, which goes by
generation distance and takes record numbers for birth order.

Build it with `stet build`, which needs Python 3.11 and a C compiler. Keep tmp/main.foreign beside
the program. book/ has an invented clan of 40, and a table of terms.

## Looking up a term
Give each person by record number or by name.

    $ tmp/main term book/clan.csv book/terms.csv 陈永和 陈文义
    陈永和 #35 → 陈文义 #4
      birth line: 伯祖父, 2 generations above
        father 陈世宁 #18 > father 陈文礼 #3 > brother 陈文义 #4 (older than 陈文礼 #3)
      adoptive line: 祖父, 2 generations above
        father 陈世宁 #18 > adoptive father 陈文义 #4

## Comparing with the older function
`compare` goes through every pair in both directions, and lists the corrections. `--from` keeps to
one speaker, and `--all` lists the other pairs too.

    $ tmp/main compare book/clan.csv book/terms.csv --from 陈世安 | sed -n '6,9p;$p'
    陈世安 #17 → 陈文仁 #5
      old label: 叔父 (corrected)
      both lines: 伯父, 1 generation above
        father 陈文礼 #3 > brother 陈文仁 #5 (older than 陈文礼 #3)
    39 compared: 10 confirmed, 18 corrected, 11 not in the table

A label is *corrected* if the table gives any other term in either line, and *not in the table* if
it gives no term at all. Every pair of 1,000 people takes about 2 seconds.

The exit code is 0 even if there are corrections. It's 2 for a mistake in a file or an argument,
and 1 if the older function fails or the output can't be written.

## The files
Both are CSV in UTF-8. All of the columns below have to be there, and any others are ignored.

| Clan column | Holds |
|-|-|
| number, name, sex | A unique record number, a name, and M or F |
| generation | The book's generation number, which only the older function reads |
| born | 1902, 1902-03 or 1902-03-15, in any one calendar, or blank |
| rank | 1 for the birth father's first son or first daughter, and so on, or blank |
| father, mother | The birth parents' numbers, or blank |
| adoptive_father, adoptive_mother | If either is given, these replace both parents in the adoptive line |
| spouses | Numbers with spaces between. A marriage needs to be on only one of the two records |

The table has the columns `path` and `term`, and the first row that fits is used.

    father > elder brother,伯父
    father > younger brother,叔父
    father > brother,伯叔父

- A step is father, mother, son, daughter, brother, sister, husband or wife. A brother or a sister
  has the same father. A child of the same mother alone is `mother > son` or `mother > daughter`.
- `elder` or `younger` compares a person with the latest one of that generation earlier on the
  path. So `father > brother > elder son` is a cousin who is older than the speaker. A row with
  neither word also fits when the order is unknown.
- `adoptive`, as in `adoptive father` or `elder adoptive brother`, fits only a step across an
  adoption. A step without it fits either kind.

**Which path.** The closest by descent is always given, and the closest by marriage too unless it's
longer. The closer path has fewer links between parent and child or husband and wife, or else fewer
between mother and child, so the father's side comes first. Paths that tie are all given, if
they're short enough to have terms.

## What's proved, and what's tested
Proved, for every clan and table once they've been read:
- **Birth order isn't guessed.** A step says elder or younger only if the two dates settle it
  however their missing parts are filled in, or the two are ranked sons, or ranked daughters, of
  one father. A row that says elder or younger is used only if the step says the same.
- **Each route is real and keeps to its line.** It leads from the speaker to the relative by
  recorded links. In the birth line none is an adoption, and in the adoptive line an adopted
  person's only parents are the adoptive ones.
- **A term is that of the table's first row that fits the steps,** and there's none only if no
  row fits.
- **A path walked backwards goes down as many generations as it went up.**
- **A label is judged corrected exactly when** a term that was found differs from it.

Only tested, on generated clans:
- Renumbering and reordering the records changes no term. The tracing is never given the numbers.
- The reverse lookup does find the way back, at the opposite distance.
- The paths found are the closest, and their steps name the right kin and compare the right two
  people. This is checked against a plain search of every walk.
- An adoption changes nothing in the birth line.

Reading the files, the Python function, going through the pairs and printing are tested by example.
That Python returned a label for each person is checked at run time. Nothing checks that the
table's terms are good Chinese usage.
