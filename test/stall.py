"""Steps at a stall that the scripts beside this file share."""
from concurrent.futures import ThreadPoolExecutor

from served import call, send

MAX_PLATES = 3000
LONGEST_CHEESES = {"cheese_a": "🐄" * 100, "cheese_b": "🐐" * 100}
LONGEST_DESCRIPTION = "🧀" * 500
PASSWORD = "a long password"


def sign_up(name):
    return call("POST", "/join", body={"name": name, "password": PASSWORD})["token"]


def log_in(name):
    return call("POST", "/login", body={"name": name, "password": PASSWORD})["token"]


def hire_helper(seller, path):
    return call("POST", f"{path}/helper-key", seller, status=201)["key"]


def open_stall(seller, design={}, cheeses=LONGEST_CHEESES):
    """Returns a new tasting's path, and its helper's key."""
    tasting = call("POST", "/tastings", seller, {**cheeses, "design": design}, 201)
    path = f"/tastings/{tasting['id']}"
    return path, hire_helper(seller, path)


def serve(helper, taster, status=201):
    return call("POST", "/helper/plates", helper, {"taster": str(taster)}, status)


def answer(plate, code=None, status=204, **fields):
    """Sends this code, or else the plate's first."""
    body = {"code": code or plate["samples"][0]["code"], **fields}
    return call("POST", f"/tickets/{plate['ticket']}/answer", body=body, status=status)


def pick(helper, taster, is_right, **fields):
    """Serves one taster, who answers rightly or wrongly."""
    plate = serve(helper, taster)
    cheeses = [sample["cheese"] for sample in plate["samples"]]
    copies = 1 if is_right else 2
    code = next(s["code"] for s in plate["samples"] if cheeses.count(s["cheese"]) == copies)
    answer(plate, code, **fields)


def taste(helper, tasters, right, at_once=1, **fields):
    """Serves these tasters. The first `right` of them answer rightly, and the rest wrongly."""
    turns = range(len(tasters))
    with ThreadPoolExecutor(at_once) as pool:
        list(pool.map(lambda at: pick(helper, tasters[at], at < right, **fields), turns))


def stall_with_score(seller, right):
    """Opens a stall in three rounds, where the tasters 0 to 23 answer in that order."""
    cheeses = {"cheese_a": "12 months", "cheese_b": "8 months"}
    path, helper = open_stall(seller, {"rounds": 3}, cheeses)
    taste(helper, range(24), right)
    return path, helper


def ending_of(tasting):
    return (tasting["result"] or {}).get("verdict"), tasting["undecided_rounds"]


def store_largest_answers(helper, plates):
    """Uses the longest texts, and has each plate's reply kept under an idempotency key. Returns how
    many plates were served and answered before one was refused."""
    for number in range(plates):
        new = {"taster": f"{number:🧀>100}"}
        status, plate = send("POST", "/helper/plates", helper, new, idempotency_key=str(number))
        if status != 201:
            return number
        body = {"code": plate["samples"][0]["code"], "description": LONGEST_DESCRIPTION}
        if send("POST", f"/tickets/{plate['ticket']}/answer", body=body)[0] != 204:
            return number
    return plates


def fill_server(seller):
    """Fills a 64 MB server. Six full tastings wouldn't fit, and are within a seller's quota."""
    helpers = [open_stall(seller)[1] for _ in range(6)]
    stored = sum(store_largest_answers(helper, MAX_PLATES) for helper in helpers)
    assert stored < len(helpers) * MAX_PLATES, "the server isn't full"
