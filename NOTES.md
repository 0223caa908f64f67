# Notes

## Rules that must always hold
1. Renumbering the records never changes a term.
2. When birth order is unknown, elder or younger is never guessed.
3. If one person is two generations above another along a path, the reverse lookup places the other
   exactly two below. The same goes for any other distance.
4. Birth and adoptive lines are never mixed: an adoption changes nothing in the birth line, and in the
   adoptive line an adopted child's only parents are the adoptive ones.
5. Every term comes from a row of the editors' table, for a path that's really in the records, has
   that row's steps and is at its distance.
6. Adding general rows, anywhere in a table, never changes or removes a term that an exact row gave.
7. Two people who are linked in a line get a path in it, and no closest path that has a term is
   missed.
8. The comparison misses no label that the table contradicts, and shows the path behind each one.
9. In `children`, each line lists every child that the person has in it, once, and nobody else.
10. Every command refuses a clan that has any of these, whoever is being looked up, and reports one
    mistake:
    - a repeated or missing record number, or a parent of the wrong sex
    - someone who is their own spouse or ancestor
    - a year that isn't written with three or four digits, or isn't from 1 to 9998
    - a child whose year isn't 10 to 100 years after that of a birth father or birth mother
    - a marriage between a person and their birth father or birth mother
    - ranks that can't be true: a birth father's sons, or his daughters, can't all be given ranks,
      keeping those that they have, without repeating one or contradicting their dates. Ranks that
      can be true are never refused.

## Other rules
- In a row of children that's `eldest first`, the first and the last needn't be comparable themselves.
- A record has room for one adoption, so an heir adopted twice shows only one.
- Two parents count as married only if `spouses` says so. Otherwise they're related through their
  child, as in `son > mother`.
- Of the tied paths that have more than six links and start no row of the table, one by descent and
  one by marriage is shown for each generation distance. Which one may depend on the order of the
  clan's rows. A path starts a general row if it starts any spelling of it, whatever the row's
  distance. A step to a father, or to the mother of a child who has no father, counts as the start
  of `brother` or `sister`.
- Within a line, paths with terms come first, and then the shortest. `compare` follows the order
  of the clan's rows.
- A refusal for blank ranks names one unranked child who doesn't fit. If several compete for too few
  ranks, the earliest born get them, and it names the first who is left over. The wrong record may be
  any of theirs, or a ranked sibling's.
- A table is refused for an exact row that an earlier exact row hides, an order or an adoption on a
  step that can't have one, or `father > son` in place of `brother`.
- Whether one general row hides another goes by their distances as they're written. So
  `mother > father+` at `2+ above` doesn't hide the same at `1+ above`, though they fit the same paths.
- The N of a distance is written in the digits 0 to 9, and may have leading zeros.
- In book/terms.csv a wife calls her husband's male line as he does, except where she has a term of
  her own: for his parents, his brothers and sisters, and his brothers' wives.
- The records can't tell 嫡母, 继母 and 庶母 apart, so book/terms.csv calls a father's wife 父之妻 if she
  isn't recorded as the speaker's mother. An earlier ancestor's wife is called as his son's mother
  is, such as 祖母.
- Any month may have days 1 to 31, so that lunar dates can be written. There's no leap month, so
  give just the year for a birth in one.
- A person can't be looked up from their own viewpoint.
- Names that differ only in case, or in how a character is encoded, count as the same. A name that's
  also a record's number means that record.
- Control characters in a name or a term are printed as U+FFFD.
