# Notes

## Open questions
- **The editors' function, table and clan weren't supplied.** legacy/kinship.py is written from the
  spec's description of it, and the table and the clan in book/ are invented. The editors should
  read the table, since usage differs by region.
- **Does an adopted child leave the birth family?** Here both answers are given. In the birth line
  nobody is adopted, and in the adoptive line the adoptive parents take the place of both birth
  parents. A record has room for one adoption, so an heir adopted twice shows only one.
- **Are sons and daughters ranked together?** Here they're ranked apart, as in 长子 and 长女, so
  only dates can say whether a sister is older than her brother.
- **Which term is right for someone who is related in two ways?** Here it's the closest tie by
  descent, and also a tie by marriage that's at least as close. Equal ties are all given, apart
  from long ones with no term.
- **Should one row cover distant kin, as 族兄 and 族叔 do?** Here each row is one exact path, so a
  distant relative gets a path and a generation but no term until the editors add the row.
- **Should `compare` list more than corrections?** A label for a pair with no term is only counted,
  unless `--all` is given, even if it calls a stranger 祖父 or guesses 弟 for an unknown order. In
  book/ that's 566 pairs of 1,560. And a label that's right in one line is confirmed if the other
  has no term, as 父亲 is for the birth father of a son who was adopted out of the family.
- **Should an adoption by one parent keep the other?** Here it doesn't, so a son whose record gives
  only his father's first wife as `adoptive_mother` has no father in the adoptive line. To keep
  him, give him as `adoptive_father` too.
- **Should birth order be inferred through a third person?** Here it isn't. A sister born in 1905
  calls an undated first son 兄弟, even if the second son was born in 1900.

## Rules that must always hold
1. Renumbering the records never changes a term.
2. When birth order is unknown, elder or younger is never guessed.
3. If one person is two generations above another along a path, the reverse lookup places the other
   exactly two below. The same goes for any other distance.
4. Birth and adoptive lines are never mixed: an adoption changes nothing in the birth line, and in the
   adoptive line an adopted child's only parents are the adoptive ones.
5. Every term is one from the editors' table, for a path that's really in the records.
6. The comparison misses no label that the table contradicts, and shows the path behind each one.
7. Two people who are linked in a line get a path in it, and no closest path that has a term is
   missed.
8. No term is ever given from a clan that has any of these:
   - a year that isn't written with three or four digits, or isn't from 1 to 9998
   - a child whose year isn't 10 to 100 years after that of a birth father or birth mother
   - a marriage between a person and their birth father or birth mother

## Other rules
- Birth order comes from the two people's own records. It isn't inferred through a third person,
  or from their fathers' order.
- A rank stays with the birth father, so only dates order an adopted child among the new siblings.
- Two parents count as married only if `spouses` says so. Otherwise they're related through their
  child, as in `son > mother`.
- Of the tied paths that have more than six links and start no row of the table, one by descent and
  one by marriage is shown for each generation distance. Which one may depend on the order of the
  clan's rows, but none has a term.
- Within a line, paths with terms come first, and then the shortest. `compare` follows the order
  of the clan's rows. If both lines have the same paths, they're printed once, as "both lines".
- A path with no term is shown with the words of the row that would name it.
- A clan is refused, at its first mistake, for a repeated or missing record number, a parent of the
  wrong sex, someone who is their own spouse or ancestor, or a father's sons or daughters whose
  ranks repeat or contradict their dates.
- A table is refused for a row that an earlier one hides, an order or an adoption on a step that
  can't have one, or `father > son` in place of `brother`.
- Any month may have days 1 to 31, so that lunar dates can be written. There's no leap month, so
  give just the year for a birth in one.
- A name that several people share has to be given as a number, and a person can't be looked up
  from their own viewpoint. Names that differ only in case, or in how a character is encoded, count
  as the same. A name that's also a record's number means that record.
- Control characters in a name or a term are printed as U+FFFD.
