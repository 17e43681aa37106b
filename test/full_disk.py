#!/usr/bin/env python3
"""Limits how far the server's files may grow. The score mustn't decide whether a try at a verdict
counts. Each try is made on a server of its own, with a copy of the same data."""
import shutil
from bisect import bisect_left

from served import call, leave_room, running, send
from stall import sign_up, stall_with_score

# Of 24 answers, 8 to 13 right leave the first round undecided.
SCORES = [7, 8, 10, 13, 14, 24]

# These are where the score did decide, when a try and its ending were saved in one change.
ROOM_TO_END_ROUND = 150  # A verdict fitted, and an undecided round didn't.
ROOM_TO_CLOSE = 850  # With its stored reply, 24 right took about 845 bytes, and 10 about 860.


def counts(path, route, key, room):
    shutil.rmtree("data")
    shutil.copytree("prepared", "data")
    with running() as server:
        before = call("GET", path, ann)
        leave_room(server, room)
        send("POST", f"{path}/{route}", ann, idempotency_key=key)
    with running():
        return call("GET", path, ann) != before


with running():
    ann = sign_up("ann")
    paths = [stall_with_score(ann, right)[0] for right in SCORES]
shutil.copytree("data", "prepared")

for attempt in [("end-round", None, ROOM_TO_END_ROUND), ("close", "monday", ROOM_TO_CLOSE)]:
    counted = {right: counts(path, *attempt) for right, path in zip(SCORES, paths)}
    assert len(set(counted.values())) == 1, (attempt, counted)

# The store writes each change's checksum in 1 to 10 digits, so equal changes can differ by 9 bytes.
for attempt in [("end-round", None), ("end-round", "monday"), ("close", None), ("close", "monday")]:
    least_rooms = [
        bisect_left(range(2048), True, key=lambda room: counts(path, *attempt, room))
        for path in paths
    ]
    assert 0 < min(least_rooms) and max(least_rooms) < 2048, "the limit made no difference"
    assert max(least_rooms) - min(least_rooms) <= 9, (attempt, least_rooms)
