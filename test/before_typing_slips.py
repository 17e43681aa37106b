#!/usr/bin/env python3
"""Opens tastings that were saved before slips in typing were ignored, so their names now match or
would be refused.

before_typing_slips.tar.gz has a data folder that was written under the third layout in saved/, and
in replies.json, what that program showed of it:
- An open tasting of "Farm Brie" and "Farm  Brie", with plates for "Jo Lee", who has answered, for
  "Jo  Lee" and for U+200B.
- A closed one of "Cheddar" and U+2060, where O'Neill answered once with each kind of apostrophe.
"""
from served import call, running, unpack_old_data
from stall import answer, log_in, serve

replies = unpack_old_data(__file__)

with running():
    ann = log_in("ann")

    closed = replies["closed"]
    closed["tasting"]["design"]["rounds"] = 1
    closed["tasting"]["undecided_rounds"] = []
    for test in ["difference_test", "similarity_test"]:
        closed["tasting"]["result"][test]["allowed"] = 0.05
    assert call("GET", closed["path"], ann) == closed["tasting"]
    assert call("GET", f"{closed['path']}/answers", ann)["items"] == closed["answers"]

    path, helper = replies["open"]["path"], replies["open"]["helper_key"]
    newest_first = call("GET", "/helper/plates", helper)["items"]
    assert newest_first == [{**plate, "is_canceled": False} for plate in replies["open"]["plates"]]
    assert [plate["taster"] for plate in newest_first] == ["\u200b", "Jo  Lee", "Jo Lee"]
    for plate, status in zip(newest_first, [204, 204, 409]):
        answer(plate, status=status)

    assert serve(helper, "jo lee", status=409)["error"] == "already_served"
    assert serve(helper, "Kim")["number"] == 4

    # This saves the tasting again, with its matching cheeses.
    call("DELETE", f"{path}/helper-key", ann, status=204)
    tasting = call("POST", f"{path}/close", ann)
    assert (tasting["cheese_a"], tasting["cheese_b"]) == ("Farm Brie", "Farm  Brie")
    assert tasting["result"]["tasters"] == 3
