#!/usr/bin/env python3
"""One seller stores all that she's allowed to on a small server, with the longest texts and with
every reply kept under an idempotency key. Another seller's tasting still has to work."""
from concurrent.futures import ThreadPoolExecutor

from served import call, running
from stall import MAX_PLATES, open_stall, serve, sign_up, store_largest_answers

TASTINGS = 20

with running(memory="256M"):
    ann, greedy = sign_up("ann"), sign_up("greedy")
    path, helper = open_stall(ann)

    helpers = [open_stall(greedy)[1] for _ in range(TASTINGS)]
    with ThreadPoolExecutor(8) as pool:
        stored = sum(pool.map(lambda key: store_largest_answers(key, MAX_PLATES), helpers))

    taken = store_largest_answers(helper, 66)
    assert taken == 66, f"Ann's tasting stopped after another seller's {stored} plates"
    assert call("POST", f"{path}/close", ann)["result"]["tasters"] == 66

    assert stored == 20_000
    one_more = serve(open_stall(greedy)[1], "late", status=409)
    assert one_more["error"] == "seller_full"
