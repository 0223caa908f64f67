# Notes

## Open questions
- **The editors' function, table and clan weren't supplied.** legacy/kinship.py is written from the
  spec's description of it, and the table and the clan in book/ are invented. The editors should
  read the table, since usage differs by region.
- **Does an adopted child leave the birth family?** Here both answers are given. In the birth line
  nobody is adopted, and in the adoptive line the adoptive parents take the place of both birth
  parents. A record has room for one adoption, so an heir adopted twice shows only one.
- **Are sons and daughters ranked together?** Here they're ranked apart, as in 长子 and 长女, so
  only dates can say whether a sister is older than her brother.
- **Which term is right for someone who is related in two ways?** Here it's the closest tie by
  descent, and also a tie by marriage that's at least as close. Equal ties are all given.

## Rules that must always hold
1. Renumbering the records never changes a term.
2. When birth order is unknown, elder or younger is never guessed.
3. If one person is two generations above another along a path, the reverse lookup places the other
   exactly two below. The same goes for any other distance.
4. Birth and adoptive lines are never mixed: an adoption changes nothing in the birth line, and the
   adoptive line never joins an adopted child to the birth parents as their child.
5. Every term is one from the editors' table, for a path that's really in the records.
6. The comparison misses no label that the table contradicts, and shows the path behind each one.
