#!/usr/bin/env python3
"""Runs the largest tasting through the built server, with the strictest design and the longest
texts, kills the server, and checks the verdict against Python's exact fractions."""
from fractions import Fraction
from math import comb

from served import call, running, timed_call
from stall import LONGEST_DESCRIPTION, open_stall, serve, sign_up, taste

PLATES, RIGHT = 3000, 1090
DESIGN = {"alpha": 0.001, "beta": 0.001, "noticing_share": 0.1}
ORDERS = ["aab", "aba", "abb", "baa", "bab", "bba"]


def all_pages(path, token):
    items, cursor = [], ""
    while cursor is not None:
        page = call("GET", f"{path}?limit=200&from={cursor}", token)
        items += page["items"]
        cursor = page["next"]
    return items


def chance_of(scores, right):
    wrong = right.denominator - right.numerator
    ways = sum(comb(PLATES, k) * right.numerator**k * wrong ** (PLATES - k) for k in scores)
    return Fraction(ways, right.denominator**PLATES)


with running():
    seller = sign_up("ann")
    path, helper = open_stall(seller, DESIGN)
    tasters = [f"{number:é>100}" for number in range(PLATES)]
    taste(helper, tasters, RIGHT, at_once=8, description=LONGEST_DESCRIPTION)
    assert serve(helper, "late", status=409)["error"] == "tasting_full"

with running() as server:
    orders = [plate["order"] for plate in all_pages("/helper/plates", helper)]
    assert len(orders) == PLATES
    assert all(sorted(orders[first : first + 6]) == ORDERS for first in range(0, PLATES, 6))
    assert timed_call("GET", path, seller)["further_tasters"] == 0

    by_guessing = chance_of(range(RIGHT, PLATES + 1), Fraction(1, 3))
    by_noticing = chance_of(range(RIGHT + 1), Fraction(1, 10) + Fraction(9, 10) / 3)
    assert timed_call("POST", f"{path}/close", seller)["result"] == {
        "verdict": "different",
        "tasters": PLATES,
        "correct": RIGHT,
        "difference_test": {"p_value": float(by_guessing), "allowed": 0.001, "passed": True},
        "similarity_test": {"p_value": float(by_noticing), "allowed": 0.001, "passed": True},
    }

    answers = all_pages(f"{path}/answers", seller)
    assert [item["description"] for item in answers] == [LONGEST_DESCRIPTION] * PLATES
    assert sum(item["is_correct"] for item in answers) == RIGHT

    server.terminate()
    assert server.wait(20) == 0, "the server didn't stop cleanly"
