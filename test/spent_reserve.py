#!/usr/bin/env python3
"""Fills a tiny server's memory, and uses up its reserve. Rounds with every kind of score then have
to be refused alike and left unchanged, or else all count."""
from served import call, running, send
from stall import ending_of, fill_server, sign_up, stall_with_score

ENDINGS = {7: ("similar_enough", []), 8: (None, [24]), 13: (None, [24]), 14: ("different", [])}

with running(memory="64M"):
    ann, bo = sign_up("ann"), sign_up("bo")
    paths = [stall_with_score(ann, right)[0] for right in ENDINGS]
    before = [call("GET", path, ann) for path in paths]

    others = [sign_up(f"seller{number}") for number in range(20)]
    new = {"cheese_a": "a", "cheese_b": "b"}
    spare = [(other, call("POST", "/tastings", other, new, 201)["id"]) for other in others * 990]
    fill_server(bo)
    closings = (send("POST", f"/tastings/{id}/close", other, None, id)[0] for other, id in spare)
    assert next(closings) == 200 and 507 in closings, "the reserve isn't spent"

    replies = [send("POST", f"{path}/end-round", ann) for path in paths]

with running(memory="256M"):
    after = [call("GET", path, ann) for path in paths]
    if after == before:
        assert replies[0][0] == 507 and replies == [replies[0]] * 4, replies
        after = [call("POST", f"{path}/end-round", ann) for path in paths]
    endings = [ending_of(each) for each in after]
    assert endings == list(ENDINGS.values()), endings
