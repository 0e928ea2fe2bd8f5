#!/usr/bin/env python3
"""Runs the built server at the size of a large food bank: about 400 pieces and a year of bookings.

It checks that each screen's query stays quick, even with most of the ice lost and with opening
hours that put most bookings at risk, and that of many pantries that ask for the last freezer at the
same moment, just one gets it. Then it does the same for 1,750 bookings that meet a shortage.
"""
import json
import os
import subprocess
import time
import urllib.error
import urllib.request
import uuid
from concurrent.futures import ThreadPoolExecutor
from contextlib import contextmanager
from datetime import datetime, timedelta, timezone

URL = os.environ["URL"]
LOGIN = {"email": "admin@example.com", "password": "a-long-password"}
SLOWEST_SECONDS = 3
TODAY = datetime.now(timezone.utc).replace(hour=0, minute=0, second=0, microsecond=0)
opener = urllib.request.build_opener(urllib.request.HTTPCookieProcessor())


def post(name, **args):
    headers = {"content-type": "application/json", "origin": URL, "idempotency-key": str(uuid.uuid4())}
    request = urllib.request.Request(f"{URL}/_calls/{name}", json.dumps(args).encode(), headers)
    try:
        with opener.open(request, timeout=30) as reply:
            return reply.status, json.load(reply)
    except urllib.error.HTTPError as refusal:
        return refusal.code, json.load(refusal)


def call(name, **args):
    status, body = post(name, **args)
    assert status == 200, (name, status, body)
    return body


def at(day, hour):
    return (TODAY + timedelta(days=day, hours=hour)).strftime("%Y-%m-%dT%H:%M:%SZ")


def booking(day, hour, **gear):
    lines = [{"model_id": model, "quantity": quantity} for model, quantity in gear.items()]
    terms = {"pickup": at(day, hour), "due": at(day, 17), "lines": lines}
    return {"terms": terms, "note": "", "pantry_id": "eastside"}


def wait_until_up():
    for _ in range(300):
        try:
            return opener.open(f"{URL}/healthz", timeout=5)
        except OSError:
            time.sleep(0.1)
    raise TimeoutError("the server didn't start")


@contextmanager
def stocked_server(data):
    settings = {"ADMIN_EMAIL": LOGIN["email"], "ADMIN_PASSWORD": LOGIN["password"], "DATA": data}
    server = subprocess.Popen([os.environ["PROGRAM"]], env=os.environ | settings, stderr=subprocess.DEVNULL)
    try:
        wait_until_up()
        call("account/sign_in", **LOGIN)
        add_stock()
        yield
    finally:
        server.terminate()
        server.wait()


def add_stock():
    call("sample/load", today=at(0, 0))
    call("stock/resize_freezer", slots={"was": 14, "now": 200})
    for model in ["CC", "ST", "GP", "IB"]:
        call("stock/add_pieces", model_id=model, prefix=model, count=90)


def fill_the_year():
    for day in range(7, 360):
        for hour in range(8, 16 if day < 60 else 9):
            call("bookings/book", **booking(day, hour, CC=3, GP=6))

    # Every open loan is listed, however old. The sample has eight.
    assert len(call("loans/list")) == 8 + 53 * 8 + 300


def race_for_the_last_freezer():
    with ThreadPoolExecutor(8) as pool:
        replies = pool.map(lambda _: post("bookings/book", **booking(20, 9, VF=1)), range(8))
        assert sorted(status for status, _ in replies) == [200] + [400] * 7


def timed(name, **args):
    start = time.monotonic()
    reply = call(name, **args)
    seconds = time.monotonic() - start
    print(f"{name}: {seconds:.3f} s")
    assert seconds < SLOWEST_SECONDS, name
    return reply


def time_the_screens():
    wednesday = 30 + (2 - TODAY.weekday() - 30) % 7
    period = {"pickup": at(wednesday, 15), "due": at(wednesday, 17)}
    for name, args in [
        ("desk/show", {}),
        ("loans/list", {}),
        ("loans/at_risk", {}),
        ("freezer/levels", {}),
        ("catalog/search", {"period": period}),
    ]:
        timed(name, **args)

    at_risk = call("loans/at_risk")
    flagged = {loan["booking"]["id"] for loan in call("loans/list") if loan["status"] == "at_risk"}
    assert flagged == {loan["summary"]["booking"]["id"] for loan in at_risk}

    # Whatever is offered would be accepted.
    for shown in at_risk[::50]:
        for remedy in [remedy for warning in shown["warnings"] for remedy in warning["remedies"]]:
            assert call("bookings/preview", terms=remedy["terms"], changing=shown["summary"]["booking"]["id"]) == "fits"

    for shown in at_risk[-1:]:
        assert timed("loans/one", id=shown["summary"]["booking"]["id"])["warnings"] == shown["warnings"]


def keep_20_packs():
    packs = [piece["seen"] for piece in call("desk/show")["pieces"] if piece["model_id"] == "GP"]
    call("handling/move", move="set_aside", seen=packs[20:])


def lose_most_of_the_ice():
    keep_20_packs()
    at_risk = call("loans/at_risk")
    assert len(at_risk) > 200
    warnings = [warning for loan in at_risk for warning in loan["warnings"]]
    assert sum(1 for warning in warnings if warning["holders"]) > 200
    for warning in warnings:
        assert sum(holder["quantity"] for holder in warning["holders"]) <= warning["missing"]


def set_hours(week):
    holidays = [at(day, 0)[:10] for day in range(100, 3650, 10)]
    hours = {"zone": "America/Chicago", "week": week, "closed_dates": holidays}
    shown = call("hours/show")
    before = {loan["summary"]["booking"]["id"] for loan in call("loans/at_risk")}
    warned = {booking["id"] for booking in timed("hours/preview", hours=hours)}
    timed("hours/change", change={"was": shown and shown["hours"], "now": hours})
    assert warned == {loan["summary"]["booking"]["id"] for loan in call("loans/at_risk")} - before


def fill_50_weeks():
    monday = 14 - TODAY.weekday()
    for day in range(monday, monday + 7 * 50):
        for _ in range(7 if (day - monday) % 7 < 5 else 0):
            call("bookings/book", **booking(day, 9, CC=2, GP=4, ST=1, IB=2))
    return at(monday, 0)


def resize_freezer(slots):
    call("stock/resize_freezer", slots={"was": call("stock/list")["freezer_slots"], "now": slots})


def warnings_from(start):
    """Checks that the desk is quick, and returns the warnings of the bookings from `start` on."""
    time_the_screens()
    at_risk = call("loans/at_risk")
    return [loan["warnings"] for loan in at_risk if loan["summary"]["booking"]["terms"]["pickup"] >= start]


def main():
    with stocked_server("busy"):
        fill_the_year()
        race_for_the_last_freezer()
        time_the_screens()
        lose_most_of_the_ice()
        time_the_screens()
        set_hours([{"opens": "08:00", "closes": "17:00"}] * 5 + [None] * 2)
        time_the_screens()
        set_hours([{"opens": "08:00", "closes": "08:01"}] + [None] * 6)  # the fewest that are allowed
        time_the_screens()

    with stocked_server("short"):
        start = fill_50_weeks()
        assert warnings_from(start) == []

        # Three of a day's bookings fit, at 6 slots each.
        resize_freezer(21)
        assert len(warnings_from(start)) == 4 * 250

        # Five fit on a Monday, and the next day's five have to wait for those packs.
        resize_freezer(200)
        keep_20_packs()
        assert len(warnings_from(start)) > 1000


if __name__ == "__main__":
    main()
