#!/usr/bin/env python3
"""One seller stores all that she's allowed to on a small server, with the longest texts and with
every reply kept under an idempotency key. Another seller's tasting still has to work."""
import os
from concurrent.futures import ThreadPoolExecutor

from served import call, open_stall, sign_up, start, taste

TASTINGS, PLATES = 20, 3000

os.environ["STET_MEMORY"] = "256M"
server = start()
try:
    ann, greedy = sign_up("ann"), sign_up("greedy")
    path, helper = open_stall(ann)

    helpers = [open_stall(greedy)[1] for _ in range(TASTINGS)]
    with ThreadPoolExecutor(8) as pool:
        stored = sum(pool.map(lambda key: taste(key, PLATES), helpers))

    assert taste(helper, 66) == 66, f"Ann's tasting stopped after another seller's {stored} plates"
    assert call("POST", f"{path}/close", ann)["result"]["tasters"] == 66

    assert stored == 20_000
    one_more = call("POST", "/helper/plates", open_stall(greedy)[1], {"taster": "late"}, 409)
    assert one_more["error"] == "seller_full"
finally:
    server.kill()
