#!/usr/bin/env python3
"""Has the built server keep a hundred of the largest themes, and stand one in at a real midnight."""
import time

from built_server import ADMIN, call, largest_theme, server


def zone_whose_midnight_is(moment):
    behind = moment % 86400
    return f"AAA{behind // 3600}:{behind // 60 % 60:02}:{behind % 60:02}"


def queue():
    return [turn["title"] for turn in call("rotation/list")]


titles = [f"{number:03}".ljust(60, "é") for number in range(100)]
midnight = int(time.time()) + 30

with server(TZ=zone_whose_midnight_is(midnight)):
    call("account/sign_in", **ADMIN)
    for title in titles:
        outline = {"theme": largest_theme() | {"title": title}, "difficulty": "tricky"}
        call("rotation/put_in", id=call("themes/add", outline=outline))

    while not (bookings := call("desk/upcoming")["bookings"]):
        assert time.time() < midnight + 60, "nothing stood in"
        time.sleep(0.2)

    assert time.time() >= midnight, "it stood in early"
    assert (bookings[0]["title"], bookings[0]["is_stand_in"]) == (titles[0], True)
    sheet = call("playing/sheet", date=bookings[0]["date"])

with open("log", "w") as log, server(log, TZ=zone_whose_midnight_is(midnight)):
    assert call("playing/sheet", date=sheet["date"]) == sheet
    assert len(call("themes/list")) == 100
    assert sorted(queue()) == titles and queue()[0] == titles[1]

with open("log") as log:
    assert "task stopped" not in log.read(), "the wait for midnight ends when the server stops"
