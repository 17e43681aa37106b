#!/usr/bin/env python3
"""Opens a tasting that was saved before Turkish names matched in any case.

before_turkish.tar.gz has a data folder that was written under the eighth layout in saved/, and in
replies.json, the helper's key and list. The cheeses are "Işık" and "IŞIK". "Yılmaz" has answered,
and "YILMAZ" and "İpek" are waiting.
"""
from served import call, running, unpack_old_data
from stall import answer, log_in, serve

replies = unpack_old_data(__file__)

with running():
    helper = replies["helper_key"]
    assert call("GET", "/helper/plates", helper)["items"] == replies["plates"]
    for name in ["Yilmaz", "ipek"]:
        assert serve(helper, name, status=409)["error"] == "already_served"

    waiting = next(plate for plate in replies["plates"] if plate["taster"] == "YILMAZ")
    answer(waiting)

    ann = log_in("ann")
    tasting = call("POST", f"{replies['path']}/close", ann)
    assert (tasting["cheese_a"], tasting["cheese_b"]) == ("Işık", "IŞIK")
    assert tasting["result"]["tasters"] == 2
