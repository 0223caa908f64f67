# Reviews

## 2027-01-09, of 19877f7

### What was tried
- 248 random clans, shuffled and renumbered, with adoptions, intermarriage and vague dates, against
  a separate model written from README.md. All 186,846 pairs of `compare --all` and all 5,928 runs
  of `children` agreed. That model used a rank only against another rank, as the program does.
- Odd names, numbers, dates, ranks and spouses; a BOM, CRLF, GBK and UTF-16; files doubled, cut
  short, linked or piped; a full disk; the edges of distances and general rows; and a rebuild after
  changing legacy/kinship.py.
- Intermarried clans of up to 198,000, with and without recorded marriages. One speaker took at most
  2.5 s, and every pair of 947 people took 3.8 s.

### Bugs
Both come up when a father's first son has rank 1 and a brother's rank is blank.

**1. A first son can be made the younger brother, with no warning.** In book/clan.csv, give 陈世康 #20
the year 1869 and no rank. His brother 陈世平 #21 still has 1870 and rank 1.

    20,陈世康,M,3,1869,,5,8,,,25,

- *Right answer:* a refusal. README.md says that rank 1 is "the birth father's first son", so these
  two records can't both be true. NOTES.md refuses "a father's sons or daughters whose ranks repeat
  or contradict their dates". With rank 2 in the blank cell, this clan is refused.
- *What it did:* exit 0. `children CLAN 5` prints `sons, eldest first: 陈世康 #20, 陈世平 #21`.
  `term CLAN TERMS 21 20` has the first son call his brother 兄, and `31 20` gives 伯父.
- Likewise, an unranked son of 1881 is put between rank 1 (1880) and rank 2 (1882), as `eldest first`.

**2. An undated first son is listed after his younger brother.** In book/clan.csv, blank the year of
陈世平 #21 and the rank of 陈世康 #20.

    20,陈世康,M,3,1879,,5,8,,,25,
    21,陈世平,M,3,,1,5,8,,,28,

- *Right answer:* `children CLAN 5` gives `sons, eldest first: 陈世平 #21, 陈世康 #20`. Their own two
  records show that one is #5's first son and the other is another son of his, so it's no guess.
  NOTES.md calls a row eldest first if "each one's record and the next one's show which is elder".
  README.md says that even an open row "has nobody before someone known to be elder".
- *What it did:* `sons, order unknown: 陈世康 #20, 陈世平 #21`. The heading does warn the editor.
  `term` also leaves such a pair open, as 兄弟.

### For the owner to decide
Each of these was seen, and each follows README.md or NOTES.md, but could put a mistake in the book.
- **An heir recorded with only `adoptive_father` isn't listed under that man's wife,** and calls her
  父之妻. Nor is a child whose `mother` is blank listed under the father's only wife. Nothing warns.
- **Ranks count for nothing if the father isn't in the clan.** A mother's undated sons, ranked 1 and
  2, are `order unknown`, though README.md's advice for that heading is to add dates or ranks.
- **Order isn't inferred through a brother who isn't in the row.** Take 甲 (rank 1, no date), 乙 (rank
  2, 1877, adopted out) and 丙 (no rank, 1880). The birth line is `eldest first: 甲, 乙, 丙`, and the
  adoptive line just below it is `order unknown: 丙, 甲`.
- **Only the closest descent is named.** 陈永清 #36 calls 陈文淑 #6 外祖母, and nothing says that she's
  also his 姑祖母 in this clan.
- **Some slips in the clan are accepted:** a grandson born 49 years before his grandfather, with an
  undated father between; a brother's number in `spouses`, which gives 丈夫; and a file cut short
  at the end of a row, if no remaining row refers to the lost ones.
- **Two stray quotes can hide records.** With a lone `"` as the note of both #36 and #37, as someone
  might type for "ditto" in a text editor, #37 becomes part of #36's note. That's valid CSV, and
  `children CLAN 20` then lists one son.
- **If the editors' real function returns `None` for a pair, `compare` panics** with exit code 101,
  where README.md gives 1 for a failure of that function. An exception does give 1. The committed
  function never returns `None`, so this was seen in a changed copy.

## 2027-01-09, a second review, of d680f69
The code hasn't changed since the review above, so its two bugs are still open.

### What was tried
- The shipped table against what README.md and NOTES.md say of it, for every man and wife in six
  generated clans of 292 to 629, with second wives. Three also had the wives' own families. Each of
  its terms keeps to one sex and one distance.
- 6,000 runs on damaged clans and on tables with random rows added. Each exited with 0, or with 2 and
  nothing on standard output.
- Rare and private-use characters in names, 64-bit numbers, CR line ends, notes of many lines, a
  table of 33,034 rows, and a cycle of 300,000 adoptions.
- The program moved, linked, run eight times at once and interrupted, and run with an empty or
  misleading Python environment or with another kinship.py in the current folder.
- A clan of 2.6 million in 30 generations: `children` took 3 s, `term` 8 s and `compare --from` 54 s,
  in at most 3 GB. Every pair of 3,321 people took 80 s and 13 MB.

### Bugs
**1. A wife has no term for her husband's descendants by another wife,** so `compare` doesn't
correct her labels for them. Add a second wife of 陈文礼 #3 to book/clan.csv.

    41,郑氏,F,2,1856,,,,,,3,

- *Right answer:* `term CLAN book/terms.csv 41 17` gives 儿子, and `41 33` gives 孙子. NOTES.md says
  that in book/terms.csv "a wife calls her husband's male line as he does", and its only exceptions
  are his parents, his brothers and sisters, and his brothers' wives. #33 does call her 祖母.
- *What it did:* `no term for "husband > son"`, and the same for his daughter, his son's wife and
  the later generations. `compare --from 41` lists no correction for her old label of 侄子 for his son
  #17, or of 侄女 for his daughter #19 and his son's wife #29. They count as `not in the table`.
- An only wife also gets no term for a child whose `mother` is blank.
- This is a bug by NOTES.md alone. README.md and the ticket for general rows promise a wife's terms
  only through her husband's father or brother, so the owner may prefer to narrow NOTES.md.

### For the owner to decide
Each of these was seen, and follows the rules as they're written.
- **Recording the wives' families can take away terms, and their corrections.** 陈永泰 #33 calls
  刘氏 #28 堂伯母, and `compare` corrects his old label of 姑母. Record that #28 and his mother #29 are
  two brothers' daughters, and he has no term for her, and the correction isn't listed. A shorter
  path with no term hides the one that has a term. In the three intermarried clans, a man had no term
  for 20 of 1,546 blood kin in his male line, or for 93 of 1,188 of its wives.
- **Full siblings are called 同母兄 and so on if their father isn't in the clan,** which a reader takes
  to mean different fathers. Remove 周启山 #10, who married a daughter of the clan, and blank the cells
  that refer to him. 周秀云 #25 then calls her brother #24 同母兄, and her son #36 has no term for him.
- **An adopted daughter-in-law calls her mother-in-law 父之妻 in the adoptive line,** if she has only
  an `adoptive_father`. Give 赵氏 #29 the adoptive father 3, and look up `29 7`. That line doesn't give
  婆婆, though its path has just as few links, and `7 29` has no term in it. The birth line is right.
- **A name that looks the same may not count as shared.** With one 陈盛 and one `陈　盛`, padded with a
  full-width space, `children CLAN 陈盛` answers for the first and doesn't warn. So it is with 陈文礼 and
  a copy that has the radical ⽂ (U+2F42), as text from a PDF may.
- **Three harmless things refuse the whole clan,** each with a message and a line: a blank
  `generation`, even for `children`, which doesn't use it; a line of only spaces; and a space
  outside a cell's quotes.
