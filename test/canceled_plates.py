#!/usr/bin/env python3
"""One taster's plate is canceled again and again, in one tasting by revoking the key and in another
by the helper. She's served each time, until her canceled plates have filled the tasting."""
from served import call, open_stall, sign_up, start

PLATES = 3000
TASTER = {"taster": "🧀" * 100}

server = start()
try:
    ann = sign_up("ann")
    path, helper = open_stall(ann)
    for number in range(1, PLATES + 1):
        assert call("POST", "/helper/plates", helper, TASTER, 201)["number"] == number
        call("DELETE", f"{path}/helper-key", ann, status=204)
        helper = call("POST", f"{path}/helper-key", ann, status=201)["key"]

    assert call("POST", "/helper/plates", helper, TASTER, 409)["error"] == "tasting_full"

    _, helper = open_stall(ann)
    for number in range(1, PLATES + 1):
        assert call("POST", "/helper/plates", helper, TASTER, 201)["number"] == number
        assert call("POST", f"/helper/plates/{number}/cancel", helper)["is_canceled"]

    assert call("POST", "/helper/plates", helper, TASTER, 409)["error"] == "tasting_full"
finally:
    server.kill()
