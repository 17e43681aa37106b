#!/usr/bin/env python3
"""Runs the largest tasting through the built server, with the strictest design and the longest
texts, kills the server, and checks the verdict against Python's exact fractions."""
import time
from concurrent.futures import ThreadPoolExecutor
from fractions import Fraction
from math import comb

from served import call, start

PLATES, RIGHT = 3000, 1090
DESIGN = {"alpha": 0.001, "beta": 0.001, "noticing_share": 0.1}
ORDERS = ["aab", "aba", "abb", "baa", "bab", "bba"]
DESCRIPTION = "🧀" * 500


def timed(label, *args, **options):
    began = time.monotonic()
    reply = call(*args, **options)
    print(f"{label}: {(time.monotonic() - began) * 1000:.0f} ms")
    return reply


def all_pages(path, token):
    items, cursor = [], ""
    while cursor is not None:
        page = call("GET", f"{path}?limit=200&from={cursor}", token)
        items += page["items"]
        cursor = page["next"]
    return items


def chance_of(scores, right):
    wrong = right.denominator - right.numerator
    ways = sum(comb(PLATES, k) * right.numerator**k * wrong ** (PLATES - k) for k in scores)
    return Fraction(ways, right.denominator**PLATES)


def taste(helper, number):
    plate = call("POST", "/helper/plates", helper, {"taster": f"{number:é>100}"}, 201)
    cheeses = [sample["cheese"] for sample in plate["samples"]]
    copies = 1 if number < RIGHT else 2
    code = next(s["code"] for s in plate["samples"] if cheeses.count(s["cheese"]) == copies)
    answer = {"code": code, "description": DESCRIPTION}
    call("POST", f"/tickets/{plate['ticket']}/answer", body=answer, status=204)


server = start()
try:
    seller = call("POST", "/join", body={"name": "ann", "password": "a long password"})["token"]
    new = {"cheese_a": "🐄" * 100, "cheese_b": "🐐" * 100, "design": DESIGN}
    tasting = timed("create", "POST", "/tastings", seller, new, 201)
    path = f"/tastings/{tasting['id']}"
    helper = call("POST", f"{path}/helper-key", seller, status=201)["key"]

    with ThreadPoolExecutor(8) as pool:
        list(pool.map(lambda number: taste(helper, number), range(PLATES)))
    one_more = call("POST", "/helper/plates", helper, {"taster": "late"}, 409)
    assert one_more["error"] == "tasting_full"

    server.kill()
    server.wait()
    server = start()

    orders = [plate["order"] for plate in all_pages("/helper/plates", helper)]
    assert len(orders) == PLATES
    assert all(sorted(orders[first : first + 6]) == ORDERS for first in range(0, PLATES, 6))
    assert timed("show", "GET", path, seller)["further_tasters"] == 0

    by_guessing = chance_of(range(RIGHT, PLATES + 1), Fraction(1, 3))
    by_noticing = chance_of(range(RIGHT + 1), Fraction(1, 10) + Fraction(9, 10) / 3)
    assert timed("close", "POST", f"{path}/close", seller)["result"] == {
        "verdict": "different",
        "tasters": PLATES,
        "correct": RIGHT,
        "difference_test": {"p_value": float(by_guessing), "allowed": 0.001, "passed": True},
        "similarity_test": {"p_value": float(by_noticing), "allowed": 0.001, "passed": True},
    }

    answers = all_pages(f"{path}/answers", seller)
    assert [answer["description"] for answer in answers] == [DESCRIPTION] * PLATES
    assert sum(answer["is_correct"] for answer in answers) == RIGHT

    server.terminate()
    assert server.wait(20) == 0, "the server didn't stop cleanly"
finally:
    server.kill()
