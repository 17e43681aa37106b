#!/usr/bin/env python3
"""Opens tastings that were saved before there were rounds.

before_rounds.tar.gz has a data folder that was written under the sixth layout in saved/, and in
replies.json, what that program showed of it: a tasting that closed with 3 right of 3, and an open
one with 2 right of 2.
"""
from served import call, running, unpack_old_data
from stall import log_in, pick

replies = unpack_old_data(__file__)

RESULT = {
    "verdict": "different",
    "tasters": 3,
    "correct": 3,
    "difference_test": {"p_value": 1 / 27, "allowed": 0.05, "passed": True},
    "similarity_test": {"p_value": 1, "allowed": 0.05, "passed": False},
}

with running():
    ann = log_in("ann")
    for saved, result in [(replies["closed"], RESULT), (replies["open"], None)]:
        design = {**saved["tasting"]["design"], "rounds": 1}
        expected = {**saved["tasting"], "design": design, "undecided_rounds": [], "result": result}
        assert call("GET", saved["path"], ann) == expected

    path, helper = replies["open"]["path"], replies["open"]["helper_key"]
    pick(helper, "Kim", is_right=True)
    assert call("POST", f"{path}/close", ann)["result"] == RESULT
