#!/usr/bin/env python3
"""Opens a tasting that was saved before Turkish names matched in any case.

before_turkish.tar.gz has a data folder that was written under the eighth layout in saved/, and in
replies.json, the helper's key and list. The cheeses are "Işık" and "IŞIK". "Yılmaz" has answered,
and "YILMAZ" and "İpek" are waiting.
"""
import json
import tarfile
from pathlib import Path

from served import call, start

with tarfile.open(Path(__file__).with_name("before_turkish.tar.gz")) as archive:
    archive.extractall()
replies = json.loads(Path("replies.json").read_text())

server = start()
try:
    helper = replies["helper_key"]
    assert call("GET", "/helper/plates", helper)["items"] == replies["plates"]
    for name in ["Yilmaz", "ipek"]:
        refusal = call("POST", "/helper/plates", helper, {"taster": name}, 409)
        assert refusal["error"] == "already_served"

    waiting = next(plate for plate in replies["plates"] if plate["taster"] == "YILMAZ")
    answer = {"code": waiting["samples"][0]["code"]}
    call("POST", f"/tickets/{waiting['ticket']}/answer", body=answer, status=204)

    ann = call("POST", "/login", body={"name": "ann", "password": "a long password"})["token"]
    tasting = call("POST", f"{replies['path']}/close", ann)
    assert (tasting["cheese_a"], tasting["cheese_b"]) == ("Işık", "IŞIK")
    assert tasting["result"]["tasters"] == 2
finally:
    server.kill()
