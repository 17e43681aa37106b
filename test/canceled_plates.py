#!/usr/bin/env python3
"""One taster's plate is canceled again and again, in one tasting by revoking the key and in another
by the helper. She's served each time, until her canceled plates have filled the tasting."""
from served import call, running
from stall import MAX_PLATES, hire_helper, open_stall, serve, sign_up

TASTER = "🧀" * 100

with running():
    ann = sign_up("ann")
    path, helper = open_stall(ann)
    for number in range(1, MAX_PLATES + 1):
        assert serve(helper, TASTER)["number"] == number
        call("DELETE", f"{path}/helper-key", ann, status=204)
        helper = hire_helper(ann, path)

    assert serve(helper, TASTER, status=409)["error"] == "tasting_full"

    _, helper = open_stall(ann)
    for number in range(1, MAX_PLATES + 1):
        assert serve(helper, TASTER)["number"] == number
        assert call("POST", f"/helper/plates/{number}/cancel", helper)["is_canceled"]

    assert serve(helper, TASTER, status=409)["error"] == "tasting_full"
