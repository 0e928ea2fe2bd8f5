#!/usr/bin/env python3
"""Times the desk with 1,750 bookings under every mix of shortages. It's too slow for the gate.

After `stet build`, run it from an empty folder, with PROGRAM, PORT and URL set as for a script in
test/ (`stet doc TESTS.scripts`).
"""
import copy
import sys
from pathlib import Path

sys.path.insert(0, str(Path(__file__).resolve().parent.parent / "test"))
from busy_year import (
    booking, call, fill_50_weeks, keep_20_packs, resize_freezer, set_hours, stocked_server, time_the_screens, timed,
)


def set_chill_hours(model_id, hours):
    was = next(it["model"] for it in call("stock/list")["models"] if it["id"] == model_id)
    now = copy.deepcopy(was)
    now["recovery"]["chill_hours"] = hours
    call("stock/change_model", id=model_id, change={"was": was, "now": now})
    return was["recovery"]["chill_hours"]


def hand_over(loan_id):
    seen = call("loans/one", id=loan_id)["summary"]["booking"]
    call("counter/hand_over", seen=seen, tags=call("counter/shelves", id=loan_id)[0]["ready"][:1])


with stocked_server("short"):
    fill_50_weeks()
    early = call("bookings/book", **booking(1, 9, WC=1))

    # With the longest chill that's allowed, a hand-over finds dozens of lines that have missed theirs.
    resize_freezer(21)
    usual = {model_id: set_chill_hours(model_id, 336) for model_id in ["GP", "IB"]}
    hand_over(early)
    timed("desk/show")
    for model_id, hours in usual.items():
        set_chill_hours(model_id, hours)

    # Too few packs and too little room, always open and then closed at weekends.
    keep_20_packs()
    for week in [None, [{"opens": "02:00", "closes": "13:00"}] * 5 + [None] * 2]:
        if week:
            set_hours(week)
        for slots in [41, 30, 21]:
            resize_freezer(slots)
            time_the_screens()
