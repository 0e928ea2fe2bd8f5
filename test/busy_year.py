#!/usr/bin/env python3
"""Runs the built server at the size of a large food bank: about 400 pieces and a year of bookings.

It checks that each screen's query stays quick, even with most of the ice lost and with opening
hours that put most bookings at risk, and that of many pantries that ask for the last freezer at the
same moment, just one gets it.
"""
import json
import os
import subprocess
import time
import urllib.error
import urllib.request
import uuid
from concurrent.futures import ThreadPoolExecutor
from datetime import datetime, timedelta, timezone

URL = os.environ["URL"]
LOGIN = {"email": "admin@example.com", "password": "a-long-password"}
SLOWEST_SECONDS = 3
TODAY = datetime.now(timezone.utc).replace(hour=0, minute=0, second=0, microsecond=0)
opener = urllib.request.build_opener(urllib.request.HTTPCookieProcessor())


def post(name, **args):
    headers = {"content-type": "application/json", "origin": URL, "idempotency-key": str(uuid.uuid4())}
    request = urllib.request.Request(f"{URL}/_calls/{name}", json.dumps(args).encode(), headers)
    try:
        with opener.open(request, timeout=30) as reply:
            return reply.status, json.load(reply)
    except urllib.error.HTTPError as refusal:
        return refusal.code, json.load(refusal)


def call(name, **args):
    status, body = post(name, **args)
    assert status == 200, (name, status, body)
    return body


def at(day, hour):
    return (TODAY + timedelta(days=day, hours=hour)).strftime("%Y-%m-%dT%H:%M:%SZ")


def booking(day, hour, **gear):
    lines = [{"model_id": model, "quantity": quantity} for model, quantity in gear.items()]
    terms = {"pickup": at(day, hour), "due": at(day, 17), "lines": lines}
    return {"terms": terms, "note": "", "pantry_id": "eastside"}


def wait_until_up():
    for _ in range(300):
        try:
            return opener.open(f"{URL}/healthz", timeout=5)
        except OSError:
            time.sleep(0.1)
    raise TimeoutError("the server didn't start")


def fill_the_year():
    call("sample/load", today=at(0, 0))
    call("stock/resize_freezer", slots={"was": 14, "now": 200})
    for model in ["CC", "ST", "GP", "IB"]:
        call("stock/add_pieces", model_id=model, prefix=model, count=90)
    for day in range(7, 360):
        for hour in range(8, 16 if day < 60 else 9):
            call("bookings/book", **booking(day, hour, CC=3, GP=6))

    # Every open loan is listed, however old. The sample has eight.
    assert len(call("loans/list")) == 8 + 53 * 8 + 300


def race_for_the_last_freezer():
    with ThreadPoolExecutor(8) as pool:
        replies = pool.map(lambda _: post("bookings/book", **booking(20, 9, VF=1)), range(8))
        assert sorted(status for status, _ in replies) == [200] + [400] * 7


def timed(name, **args):
    start = time.monotonic()
    reply = call(name, **args)
    seconds = time.monotonic() - start
    print(f"{name}: {seconds:.3f} s")
    assert seconds < SLOWEST_SECONDS, name
    return reply


def time_the_screens():
    wednesday = 30 + (2 - TODAY.weekday() - 30) % 7
    period = {"pickup": at(wednesday, 15), "due": at(wednesday, 17)}
    for name, args in [
        ("desk/show", {}),
        ("loans/list", {}),
        ("loans/at_risk", {}),
        ("freezer/levels", {}),
        ("catalog/search", {"period": period}),
    ]:
        timed(name, **args)

    for shown in call("loans/at_risk")[-1:]:
        assert timed("loans/one", id=shown["summary"]["booking"]["id"])["warnings"] == shown["warnings"]


def lose_most_of_the_ice():
    packs = [piece["seen"] for piece in call("desk/show")["pieces"] if piece["model_id"] == "GP"]
    call("handling/move", move="set_aside", seen=packs[20:])
    at_risk = call("loans/at_risk")
    assert len(at_risk) > 200
    warnings = [warning for loan in at_risk for warning in loan["warnings"]]
    assert sum(1 for warning in warnings if warning["holders"]) > 200
    for warning in warnings:
        assert sum(holder["quantity"] for holder in warning["holders"]) <= warning["missing"]


def set_hours(week):
    holidays = [at(day, 0)[:10] for day in range(100, 3650, 10)]
    hours = {"zone": "America/Chicago", "week": week, "closed_dates": holidays}
    shown = call("hours/show")
    before = {loan["summary"]["booking"]["id"] for loan in call("loans/at_risk")}
    warned = {booking["id"] for booking in timed("hours/preview", hours=hours)}
    timed("hours/change", change={"was": shown and shown["hours"], "now": hours})
    assert warned == {loan["summary"]["booking"]["id"] for loan in call("loans/at_risk")} - before


settings = {"ADMIN_EMAIL": LOGIN["email"], "ADMIN_PASSWORD": LOGIN["password"], "DATA": "data"}
server = subprocess.Popen([os.environ["PROGRAM"]], env=os.environ | settings, stderr=subprocess.DEVNULL)
try:
    wait_until_up()
    call("account/sign_in", **LOGIN)
    fill_the_year()
    race_for_the_last_freezer()
    time_the_screens()
    lose_most_of_the_ice()
    time_the_screens()
    set_hours([{"opens": "08:00", "closes": "17:00"}] * 5 + [None] * 2)
    time_the_screens()
    set_hours([{"opens": "08:00", "closes": "08:01"}] + [None] * 6)  # the fewest that are allowed
    time_the_screens()
finally:
    server.terminate()
    server.wait()
