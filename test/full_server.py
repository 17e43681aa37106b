#!/usr/bin/env python3
"""Fills a tiny server's memory. A seller still has to be able to dismiss her helper, and to get the
verdict for the answers that were saved. A round has to count, or be refused and left unchanged."""
from served import call, running, send
from stall import ending_of, fill_server, open_stall, sign_up, store_largest_answers, taste

with running(memory="64M"):
    ann, bo = sign_up("ann"), sign_up("bo")
    path, helper = open_stall(ann)
    assert store_largest_answers(helper, 66) == 66

    in_rounds = []
    for right in [2, 4]:
        rounds_path, key = open_stall(ann, {"rounds": 3})
        taste(key, range(4), right)
        in_rounds.append(rounds_path)

    fill_server(bo)

    # Memory wavers around the limit here. spent_reserve.py ends rounds well past it.
    for each, ending in zip(in_rounds, [(None, [4]), ("different", [])]):
        before = call("GET", each, ann)
        status, reply = send("POST", f"{each}/end-round", ann)
        after = call("GET", each, ann)
        if status == 507:
            assert after == before
        else:
            assert (status, reply) == (200, after) and ending_of(after) == ending

    call("DELETE", f"{path}/helper-key", ann, status=204)
    assert call("POST", f"{path}/close", ann)["result"]["tasters"] == 66
    assert len(call("GET", f"{path}/answers?limit=200", ann)["items"]) == 66
