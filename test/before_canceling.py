#!/usr/bin/env python3
"""Cancels a plate that was served before a helper could do that.

before_canceling.tar.gz has a data folder that was written under the seventh layout in saved/, and
in replies.json, a helper's key and the two waiting plates that it served.
"""
from served import call, running, unpack_old_data
from stall import answer

replies = unpack_old_data(__file__)

with running():
    first, second = replies["plates"]
    canceled = call("POST", "/helper/plates/1/cancel", replies["helper_key"])
    assert canceled == {**first, "is_canceled": True}

    answer(second)
