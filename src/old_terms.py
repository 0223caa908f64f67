"""The Python side of old_terms.stet."""
from kinship import kinship_term


def as_dict(record):
    return {
        "number": record.number,
        "sex": "M" if record.is_male else "F",
        "generation": record.generation,
        "father": record.father,
        "mother": record.mother,
    }


def labels(speaker, relatives):
    me = as_dict(speaker)
    return [kinship_term(me, as_dict(relative)) for relative in relatives]
