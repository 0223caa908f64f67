"""The Python side of old_terms.stet."""
from kinship import kinship_term


def as_dict(record):
    return {
        "number": record.number,
        "sex": "M" if record.is_male else "F",
        "generation": record.generation,
        "father": record.father,
        "mother": record.mother,
    }


def label(me, other):
    """Returns text or raises an Exception, since Stet would panic at anything else."""
    try:
        term = kinship_term(me, other)
    except SystemExit as stop:
        raise RuntimeError(f"it exited with {stop.code}") from stop

    if not isinstance(term, str):
        pair = f"what #{me['number']} calls #{other['number']}"
        raise TypeError(f"it returned {type(term).__name__}, not text, for {pair}")

    term.encode()  # This raises for half of a surrogate pair, which a str may hold.
    return term


def labels(speaker, relatives):
    me = as_dict(speaker)
    return [label(me, as_dict(relative)) for relative in relatives]
