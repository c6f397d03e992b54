"""Runs a check on many random calculations. A script that uses this takes FIRST_SEED COUNT, to try more."""
import json
import sys
from concurrent.futures import ProcessPoolExecutor
from functools import partial


def check_seed(check, kind, seed):
    writer = kind(seed)
    source, given = writer.program(), json.dumps(writer.inputs())
    try:
        return check(writer, source, given)
    except Exception as error:
        raise AssertionError(f"{kind} with seed {seed}: {error!r}\n{given}\n{source}") from error


def check_seeds(check, kinds, usual_count):
    """`check` gets a writer, its code and its example. It returns whether there was a sheet, as most need to have."""
    first, count = map(int, sys.argv[1:] or [0, usual_count])
    with ProcessPoolExecutor() as pool:
        for kind in kinds:
            sheets = sum(pool.map(partial(check_seed, check, kind), range(first, first + count)))
            assert sheets > count / 2, f"only {sheets} of {count} calculations by {kind} had a sheet"
