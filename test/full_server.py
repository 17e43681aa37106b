#!/usr/bin/env python3
"""Fills a tiny server's memory. A seller still has to be able to dismiss her helper, and to get the
verdict for the answers that were saved. Ending a round is refused, whatever its score."""
import os

from served import call, open_stall, pick, sign_up, start, taste

os.environ["STET_MEMORY"] = "64M"
server = start()
try:
    ann, bo = sign_up("ann"), sign_up("bo")
    path, helper = open_stall(ann)
    assert taste(helper, 66) == 66

    in_rounds = []
    for right in [2, 4]:
        rounds_path, key = open_stall(ann, {"rounds": 3})
        for taster in range(4):
            pick(key, taster, taster < right)
        in_rounds.append(rounds_path)

    keys = [open_stall(bo)[1] for _ in range(6)]
    assert sum(taste(key, 3000) for key in keys) < 18_000, "the server isn't full"

    undecided, decided = [call("POST", f"{each}/end-round", ann, status=507) for each in in_rounds]
    assert undecided == decided
    for each, verdict in zip(in_rounds, ["undecided", "different"]):
        closed = call("POST", f"{each}/close", ann)
        assert closed["undecided_rounds"] == [] and closed["result"]["verdict"] == verdict

    call("DELETE", f"{path}/helper-key", ann, status=204)
    assert call("POST", f"{path}/close", ann)["result"]["tasters"] == 66
    assert len(call("GET", f"{path}/answers?limit=200", ann)["items"]) == 66
finally:
    server.kill()
