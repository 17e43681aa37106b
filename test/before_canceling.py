#!/usr/bin/env python3
"""Cancels a plate that was served before a helper could do that.

before_canceling.tar.gz has a data folder that was written under the seventh layout in saved/, and
in replies.json, a helper's key and the two waiting plates that it served.
"""
import json
import tarfile
from pathlib import Path

from served import call, start

with tarfile.open(Path(__file__).with_name("before_canceling.tar.gz")) as archive:
    archive.extractall()
replies = json.loads(Path("replies.json").read_text())

server = start()
try:
    first, second = replies["plates"]
    canceled = call("POST", "/helper/plates/1/cancel", replies["helper_key"])
    assert canceled == {**first, "is_canceled": True}

    answer = {"code": second["samples"][0]["code"]}
    call("POST", f"/tickets/{second['ticket']}/answer", body=answer, status=204)
finally:
    server.kill()
