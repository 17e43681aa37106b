#!/usr/bin/env python3
"""Fills a tiny server's memory, and uses up its reserve. Rounds with every kind of score then have
to be refused alike and left unchanged, or else all count."""
import os

from served import call, ending_of, open_stall, send, sign_up, stall_with_score, start, taste

ENDINGS = {7: ("similar_enough", []), 8: (None, [24]), 13: (None, [24]), 14: ("different", [])}

os.environ["STET_MEMORY"] = "64M"
server = start()
try:
    ann, bo = sign_up("ann"), sign_up("bo")
    paths = [stall_with_score(ann, right) for right in ENDINGS]
    before = [call("GET", path, ann) for path in paths]

    others = [sign_up(f"seller{number}") for number in range(20)]
    new = {"cheese_a": "a", "cheese_b": "b"}
    spare = [(other, call("POST", "/tastings", other, new, 201)["id"]) for other in others * 990]
    keys = [open_stall(bo)[1] for _ in range(6)]
    assert sum(taste(key, 3000) for key in keys) < 18_000, "the server isn't full"
    closings = (send("POST", f"/tastings/{id}/close", other, None, id)[0] for other, id in spare)
    assert next(closings) == 200 and 507 in closings, "the reserve isn't spent"

    replies = [send("POST", f"{path}/end-round", ann) for path in paths]
    server.kill()
    server.wait()
    os.environ["STET_MEMORY"] = "256M"
    server = start()

    after = [call("GET", path, ann) for path in paths]
    if after == before:
        assert replies[0][0] == 507 and replies == [replies[0]] * 4, replies
        after = [call("POST", f"{path}/end-round", ann) for path in paths]
    endings = [ending_of(each) for each in after]
    assert endings == list(ENDINGS.values()), endings
finally:
    server.kill()
