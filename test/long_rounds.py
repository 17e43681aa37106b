#!/usr/bin/env python3
"""Runs the strictest design through its longest rounds and on to a full tasting. Each reply has to
come within two seconds, and the result has to match Python's exact fractions."""
from fractions import Fraction
from math import comb

from served import running, timed_call
from stall import open_stall, sign_up, taste

DESIGN = {"alpha": 0.001, "beta": 0.001, "noticing_share": 0.1, "rounds": 4}
ROUNDS, PLATES, RIGHT = [100, 200, 300], 3000, 1000


def p_value(right, wrong, is_as_extreme):
    """Follows the scores that haven't passed, one taster at a time, and adds up those that have."""
    unpassed, passed = [Fraction(1)], 0
    chance = Fraction(right, right + wrong)
    for number, tasters in enumerate(ROUNDS, 1):
        while len(unpassed) <= tasters:
            pairs = zip([0] + unpassed, unpassed + [0])
            unpassed = [lower * chance + same * (1 - chance) for lower, same in pairs]
        scores = range(tasters + 1)
        for score in reversed(scores) if is_as_extreme(1, 0) else scores:
            if passed + unpassed[score] > Fraction(number, 4000):
                break
            passed += unpassed[score]
            unpassed[score] = 0

    rest = PLATES - ROUNDS[-1]
    ways = [comb(rest, k) * right**k * wrong ** (rest - k) for k in range(rest + 1)]
    for score, so_far in enumerate(unpassed):
        extreme = sum(ways[k] for k in range(rest + 1) if is_as_extreme(score + k, RIGHT))
        passed += so_far * Fraction(extreme, (right + wrong) ** rest)
    return float(passed)


def timed(method, route):
    return timed_call(method, path + route, ann, max_seconds=2)


with running():
    ann = sign_up("ann")
    path, helper = open_stall(ann, DESIGN)
    for tasters in ROUNDS:
        taste(helper, range(tasters - 100, tasters), right=35, at_once=8)
        tasting = timed("POST", "/end-round")
        assert tasting["result"] is None and timed("GET", "") == tasting
    assert (tasting["undecided_rounds"], tasting["further_tasters"]) == (ROUNDS, 2068)

    taste(helper, range(300, PLATES), right=RIGHT - 105, at_once=8)
    assert timed("GET", "")["further_tasters"] == 0

    by_guessing = p_value(1, 2, lambda score, seen: score >= seen)
    by_noticing = p_value(2, 3, lambda score, seen: score <= seen)
    assert f"{by_noticing:.6}" == "0.000608788"
    assert timed("POST", "/close")["result"] == {
        "verdict": "similar_enough",
        "tasters": PLATES,
        "correct": RIGHT,
        "difference_test": {"p_value": by_guessing, "allowed": 0.001, "passed": False},
        "similarity_test": {"p_value": by_noticing, "allowed": 0.001, "passed": True},
    }
