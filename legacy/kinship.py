"""The editors' older way of naming a relative.

It looks at the distance between two generation numbers, and takes a lower record number to mean an
earlier birth. Its mistakes are what `kinship compare` reports, so they are kept as they are.
"""

# Each pair has the term for a man, and then the term for a woman.
DISTANT = {
    4: ("高祖父", "高祖母"),
    3: ("曾祖父", "曾祖母"),
    2: ("祖父", "祖母"),
    -2: ("孙子", "孙女"),
    -3: ("曾孙", "曾孙女"),
    -4: ("玄孙", "玄孙女"),
}


def kinship_term(me, other):
    """Returns what `me` calls `other`.

    Each is a dict with number, sex ("M" or "F"), generation, father and mother. A parent is a
    record number, or None.
    """

    def by_sex(man, woman):
        return man if other["sex"] == "M" else woman

    above = me["generation"] - other["generation"]

    if above == 0:
        same_father = me["father"] is not None and me["father"] == other["father"]
        term = by_sex("兄", "姐") if other["number"] < me["number"] else by_sex("弟", "妹")
        return term if same_father else "堂" + term

    if above == 1:
        if other["number"] in (me["father"], me["mother"]):
            return by_sex("父亲", "母亲")
        before_father = me["father"] is not None and other["number"] < me["father"]
        return by_sex("伯父" if before_father else "叔父", "姑母")

    if above == -1:
        if me["number"] in (other["father"], other["mother"]):
            return by_sex("儿子", "女儿")
        return by_sex("侄子", "侄女")

    if above in DISTANT:
        return by_sex(*DISTANT[above])
    return "远祖" if above > 0 else "远孙"
