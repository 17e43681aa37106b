"""Starts the built server and calls it, for the scripts beside this file."""
import json
import os
import subprocess
import urllib.error
import urllib.request

opener = urllib.request.build_opener(urllib.request.ProxyHandler({}))


def start():
    with open("server.log", "a") as log:
        server = subprocess.Popen([os.environ["PROGRAM"]], stdout=subprocess.PIPE, stderr=log)
    assert server.stdout.readline(), "the server didn't start"
    return server


def send(method, path, token=None, body=None, idempotency_key=None):
    headers = {"content-type": "application/json"}
    if token:
        headers["authorization"] = f"Bearer {token}"
    if idempotency_key:
        headers["idempotency-key"] = idempotency_key
    data = None if body is None else json.dumps(body).encode()
    request = urllib.request.Request(os.environ["URL"] + path, data, headers, method=method)
    try:
        reply = opener.open(request, timeout=60)
    except urllib.error.HTTPError as refusal:
        reply = refusal
    with reply:
        text = reply.read()
    return reply.status, json.loads(text) if text else None


def call(method, path, token=None, body=None, status=200):
    received, reply = send(method, path, token, body)
    assert received == status, (method, path, received, reply)
    return reply


def open_stall(seller, design={}):
    new = {"cheese_a": "🐄" * 100, "cheese_b": "🐐" * 100, "design": design}
    path = "/tastings/" + call("POST", "/tastings", seller, new, 201)["id"]
    return path, call("POST", f"{path}/helper-key", seller, status=201)["key"]


def pick(helper, taster, is_right):
    plate = call("POST", "/helper/plates", helper, {"taster": str(taster)}, 201)
    cheeses = [sample["cheese"] for sample in plate["samples"]]
    copies = 1 if is_right else 2
    code = next(s["code"] for s in plate["samples"] if cheeses.count(s["cheese"]) == copies)
    call("POST", f"/tickets/{plate['ticket']}/answer", body={"code": code}, status=204)


def stall_with_score(seller, right):
    """Returns the path of a tasting in three rounds that has 24 answers."""
    new = {"cheese_a": "12 months", "cheese_b": "8 months", "design": {"rounds": 3}}
    path = "/tastings/" + call("POST", "/tastings", seller, new, 201)["id"]
    helper = call("POST", f"{path}/helper-key", seller, status=201)["key"]
    for taster in range(24):
        pick(helper, taster, taster < right)
    return path


def ending_of(tasting):
    return (tasting["result"] or {}).get("verdict"), tasting["undecided_rounds"]


def taste(helper, plates):
    """Returns how many plates were served and answered before one was refused."""
    for number in range(plates):
        new = {"taster": f"{number:🧀>100}"}
        status, plate = send("POST", "/helper/plates", helper, new, idempotency_key=str(number))
        if status != 201:
            return number
        answer = {"code": plate["samples"][0]["code"], "description": "🧀" * 500}
        if send("POST", f"/tickets/{plate['ticket']}/answer", body=answer)[0] != 204:
            return number
    return plates


def sign_up(name):
    return call("POST", "/join", body={"name": name, "password": "a long password"})["token"]
