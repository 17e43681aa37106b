#!/usr/bin/env python3
"""Fills a tiny server's memory. A seller still has to be able to dismiss her helper, and to get the
verdict for the answers that were saved. A round has to count, or be refused and left unchanged."""
import os

from served import call, ending_of, open_stall, pick, send, sign_up, start, taste

os.environ["STET_MEMORY"] = "64M"
server = start()
try:
    ann, bo = sign_up("ann"), sign_up("bo")
    path, helper = open_stall(ann)
    assert taste(helper, 66) == 66

    in_rounds = []
    for right in [2, 4]:
        rounds_path, key = open_stall(ann, {"rounds": 3})
        for taster in range(4):
            pick(key, taster, taster < right)
        in_rounds.append(rounds_path)

    keys = [open_stall(bo)[1] for _ in range(6)]
    assert sum(taste(key, 3000) for key in keys) < 18_000, "the server isn't full"

    # Memory wavers around the limit here. spent_reserve.py ends rounds well past it.
    for each, ending in zip(in_rounds, [(None, [4]), ("different", [])]):
        before = call("GET", each, ann)
        status, reply = send("POST", f"{each}/end-round", ann)
        after = call("GET", each, ann)
        if status == 507:
            assert after == before
        else:
            assert (status, reply) == (200, after) and ending_of(after) == ending

    call("DELETE", f"{path}/helper-key", ann, status=204)
    assert call("POST", f"{path}/close", ann)["result"]["tasters"] == 66
    assert len(call("GET", f"{path}/answers?limit=200", ann)["items"]) == 66
finally:
    server.kill()
