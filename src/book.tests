import ./tests/helpers/complaints { clan_complaint }

// Each kind of mistake is put above those that are reported before it.
test "of several mistakes, the one that's reported goes by its kind and not by its line" {
  mistakes: List<(List<Str>, Str)> = [
    (["1,a,M,1,,,,,,,", "2,b,M,2,1870,1,1,,,,", "3,c,M,2,1869,,1,,,,"], "has no rank"),
    (["4,d,M,1,,,,,,,", "5,e,M,2,,1,4,,,,", "6,f,M,2,,1,4,,,,"], "has the same rank"),
    (["7,g,M,1,,,,,7,,"], "ancestor in the adoptive line"),
    (["8,h,M,1,,,8,,,,"], "ancestor in the birth line"),
    (["9,i,M,1,,,,,,,", "10,j,F,2,,,9,,,,9"], "can't be married"),
    (["11,k,M,1,1900,,,,,,", "12,l,M,2,1901,,11,,,,"], "10 to 100 years"),
    (["13,m,M,1,,,,,,,13"], "their own spouse"),
    (["14,n,M,1,,,99,,,,"], "there's no record 99"),
    (["1,o,M,1,,,,,,,"], "number 1 is also used"),
    (["15,,M,1,,,,,,,"], "the name is missing"),
  ]

  var rows = List<Str>()
  for (added, words) in mistakes {
    rows.extend(added)
    expect clan_complaint(rows).contains(words)
  }
}
