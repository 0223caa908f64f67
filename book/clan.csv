number,name,sex,generation,born,rank,father,mother,adoptive_father,adoptive_mother,spouses,note
1,陈德厚,M,1,1820,,,,,,2,founder
2,王氏,F,1,1823,,,,,,,
3,陈文礼,M,2,1852,3,1,2,,,7,his branch sent in its records first
4,陈文义,M,2,1848,2,1,2,,,9,had no son
5,陈文仁,M,2,1845,1,1,2,,,8,
6,陈文淑,F,2,,1,1,2,,,10,married into the 周 family
7,李氏,F,2,1854,,,,,,,
8,林月娥,F,2,1848,1,11,12,,,,
9,张氏,F,2,,,,,,,,
10,周启山,M,2,1846,,,,,,,
11,林守田,M,1,1818,,,,,,12,
12,黄氏,F,1,,,,,,,,
13,林春生,M,2,1843,1,11,12,,,16,
14,林月香,F,2,1851,2,11,12,,,15,
15,吴长发,M,2,1850,,,,,,,
16,何氏,F,2,,,,,,,,
17,陈世安,M,3,1874,1,3,7,,,29,
18,陈世宁,M,3,1877,2,3,7,4,9,30,adopted as heir to the second branch
19,陈世英,F,3,1880,1,3,7,,,,
20,陈世康,M,3,1879,2,5,8,,,25,married his father's sister's daughter
21,陈世平,M,3,1870,1,5,8,,,28,
22,陈世芳,F,3,,1,5,8,,,,
23,陈世兰,F,3,1875,1,4,9,,,,
24,周家栋,M,3,1873-05,1,10,6,,,,
25,周秀云,F,3,1881,1,10,6,,,,
26,林有福,M,3,1879-08,1,13,16,,,,born in the same year as 陈世康
27,吴玉梅,F,3,1882,1,15,14,,,,
28,刘氏,F,3,1872,,,,,,,
29,赵氏,F,3,1876,,,,,,,
30,李氏,F,3,1880,,,,,,,
31,陈永年,M,4,1898-04-09,2,21,28,,,,twin
32,陈永丰,M,4,1898-04-09,1,21,28,,,38,twin
33,陈永泰,M,4,1896,1,17,29,,,,
34,陈永贞,F,4,1900,1,17,29,,,,
35,陈永和,M,4,1902,1,18,30,,,,
36,陈永清,M,4,,,20,25,,,,the page with his birth is lost
37,陈永明,M,4,,,20,25,,,,the page with his birth is lost
38,孙氏,F,4,1901,,,,,,,
39,陈昌盛,M,5,1922,1,32,38,,,,
40,陈昌慧,F,5,1925,1,32,38,,,,
