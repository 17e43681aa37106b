#!/usr/bin/env python3
"""Leaves room on disk for a try at a verdict, but not for how it ended. The try has to count and be
shown, and the tasting's writes have to wait until there's room to save its ending."""
from served import call, leave_room, running
from stall import answer, ending_of, serve, sign_up, stall_with_score

# A try takes about 60 bytes, and over 200 with either ending.
ROOM = 80

with running():
    ann = sign_up("ann")

for right, ending, further_tasters, with_room in [
    (10, (None, [24]), 49, [(204, None), (409, "already_served"), (409, "already_answered")]),
    (14, ("different", []), 0, [(409, "closed")] * 3),
]:
    with running() as server:
        path, helper = stall_with_score(ann, right)
        zoe = serve(helper, "Zoe")
        writes = [
            lambda status: answer(zoe, status=status),
            lambda status: serve(helper, 0, status),  # She had plate 1.
            lambda status: call("POST", "/helper/plates/1/cancel", helper, status=status),
            lambda status: call("POST", f"{path}/end-round", ann, status=status),
            lambda status: call("POST", f"{path}/close", ann, status=status),
        ]

        leave_room(server, ROOM)
        ended = call("POST", f"{path}/end-round", ann)
        assert ending_of(ended) == ending and ended["further_tasters"] == further_tasters
        assert call("GET", path, ann) == ended
        for write in writes:
            write(507)

    with running():
        assert call("GET", path, ann) == ended
        for write, (status, code) in zip(writes, with_room):
            assert (write(status) or {}).get("error") == code
