#!/usr/bin/env python3
"""Has the built server set the largest puzzle, plays that by hints alone, and restarts it.

It then sets ten years of puzzles, to see that later ones are as quick to read as the first.
"""
import datetime
import timeit

from built_server import ADMIN, call, largest_theme, server


def plain_theme(lists, items):
    """Its words are of an ordinary length, since the store doesn't pack a very large row."""
    return {
        "title": "t" * 20,
        "story": "s" * 100,
        "lists": [
            {"name": it * 6, "items": [f"{it * 5}{n}" for n in range(items)], "phrase": "has the _"}
            for it in "abcd"[:lists]
        ],
    }


def follow_hints(date, walkthrough):
    """Returns the player's progress once a hint says that the answer is right."""
    for step in range(151):
        call("playing/take_hint", date=date)
        progress = call("playing/progress", date=date)
        changes = progress["advice"].get("changes")
        if not changes:
            assert progress["advice"]["text"] == "Your answer is right. Submit it."
            assert progress["advice"]["is_ready"]
            return progress
        assert progress["advice"]["text"] == walkthrough[step], "a hint reads as its step does"
        call("playing/mark", date=date, changes=changes)
    raise AssertionError("150 cells took more than 150 hints")


def slowdown(first, last):
    """How many times longer one puzzle takes to read. It takes turns, in case the machine is busy."""
    def seconds(date):
        return timeit.timeit(lambda: call("desk/recipe_for", date=date), number=1)

    firsts, lasts = zip(*[(seconds(first), seconds(last)) for _ in range(50)])
    return min(lasts) / min(firsts)


with server():
    call("account/sign_in", **ADMIN)
    today = call("desk/upcoming")["today"]
    recipe = {"date": today, "theme": largest_theme(), "difficulty": "tricky", "seed": 1}
    preview = call("desk/preview", recipe=recipe)
    call("desk/schedule", recipe=recipe)
    hints = follow_hints(today, preview["walkthrough"])["hints"]
    assert hints == len(preview["walkthrough"]) + 1, hints

with server():
    call("playing/submit", date=today, answer=preview["answer"])
    scores = call("scores/for_puzzle", date=today)
    assert call("playing/progress", date=today)["is_solved"]
    assert scores == [], "a puzzle's own editor stays off its scoreboard"

    # Most of these are small, since a large one takes much longer to invent.
    start = datetime.date.fromisoformat(today)
    dates = [str(start + datetime.timedelta(days)) for days in range(1, 3650)]
    yearly = dates[::365]
    for seed, date in enumerate(dates, start=2):
        theme = plain_theme(4, 5) if date in yearly else plain_theme(2, 3)
        call("desk/schedule", recipe=recipe | {"date": date, "theme": theme, "seed": seed})
    for date in yearly:
        times = slowdown(today, date)
        assert times < 2, f"the puzzle for {date} takes {times:.1f} times as long to read"
