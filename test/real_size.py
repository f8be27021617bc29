#!/usr/bin/env python3
"""Runs the built server with the longest recipe, closed days, a crowd, years of batches and many names."""
import datetime
import http.cookiejar
import json
import os
import subprocess
import time
import urllib.error
import urllib.request
from concurrent.futures import ThreadPoolExecutor

URL = os.environ["URL"]
EMAIL, PASSWORD = "master@example.com", "a-long-password"
SECOND_EMAIL = "second@example.com"
browser = urllib.request.build_opener(
    urllib.request.ProxyHandler({}),
    urllib.request.HTTPCookieProcessor(http.cookiejar.CookieJar()),
)


def post(export, **arguments):
    """Returns the status and the body of the reply."""
    headers = {"content-type": "application/json", "origin": URL}
    request = urllib.request.Request(f"{URL}/_calls/{export}", json.dumps(arguments).encode(), headers)
    try:
        reply = browser.open(request, timeout=30)
    except urllib.error.HTTPError as refusal:
        reply = refusal
    return reply.status, json.loads(reply.read() or "null")


def call(export, **arguments):
    status, body = post(export, **arguments)
    assert status < 300, (export, status, body)
    return body


def start(admin=EMAIL):
    settings = {**os.environ, "ADMIN_EMAIL": admin, "ADMIN_PASSWORD": PASSWORD, "SMTP": "log"}
    server = subprocess.Popen([os.environ["PROGRAM"]], env=settings, stderr=subprocess.DEVNULL)
    for _ in range(300):
        try:
            browser.open(f"{URL}/healthz", timeout=5)
            return server
        except OSError:
            time.sleep(0.1)
    server.kill()
    raise AssertionError("the server didn't start")


def date_of(day):
    return (datetime.date(1970, 1, 1) + datetime.timedelta(days=day)).isoformat()


def set_capacity(places, week=(100_000,) * 7):
    was = call("cellar/settings")["capacity"]
    now = {"drying": places, "ripening": places, "week": week}
    call("cellar/set_capacity", change={"was": was, "now": now})


def add_recipe(title, days_in_each_room, leeway=0):
    stage = {"days": days_in_each_room, "turn_every": 1, "wash_every": 1, "leeway": leeway}
    method = {"drying": stage, "ripening": stage, "places": 1, "turn_seconds": 1, "wash_seconds": 1}
    recipe = {"name": title, "description": "x" * 500, "method": method}
    return {"id": call("recipes/add", recipe=recipe), "recipe": recipe, "is_offered": True}


def timed(what, action):
    began = time.monotonic()
    result = action()
    print(f"{what}: {time.monotonic() - began:.2f} s")
    return result


def change_wheels(batch_id, seen, wheels):
    return post("recounting/change_wheels", seen={"batch_id": batch_id, "wheels": seen}, wheels=wheels)


def open_one_day_a_week(book, first):
    """Six days' care in seven is shifted, which makes the largest plan. It's all canceled afterward."""
    week = [100_000 if weekday == (first + 3) % 7 else 0 for weekday in range(7)]
    set_capacity(1_000_000, week)
    entry = add_recipe("Patient", 730, leeway=14)
    replies = timed("100 of the largest plans", lambda: [book(entry, 1, first) for _ in range(100)])
    assert all(status == 200 for status, _ in replies), replies
    asked = {"recipe_id": entry["id"], "wheels": 1, "date": date_of(first)}
    assert first in timed("a month of them", lambda: call("booking/fitting_days", **asked))["days"]
    timed("a change of shelves", lambda: set_capacity(999_999, week))

    status, _ = timed("1 wheel to 10,000", lambda: change_wheels(replies[0][1], 1, 10_000))
    assert status == 200
    for wheels in [0, 10_001]:
        assert change_wheels(replies[0][1], 10_000, wheels)[0] == 400
    assert timed("and back", lambda: change_wheels(replies[0][1], 10_000, 1))[0] == 200

    # Each room's 730 days are stretched to 735, which is 105 weeks.
    closing = {"first": date_of(first + 1470), "minutes": 0, "reason": ""}
    status, refusal = timed("a late closing", lambda: post("cellar/set_special_days", **closing))
    assert status == 400 and "can't close" in refusal["message"], refusal

    # Every later arrival is planned in full before it's found to lack minutes.
    call("cellar/set_special_days", first=date_of(first + 1456), minutes=200, reason="")
    status, refusal = timed("the longest search with plans", lambda: book(entry, 1, first))
    assert status == 400 and "No later date" in refusal["message"], refusal

    # Each number that's tried is checked as far as that day, where a minute cares for 60 wheels.
    status, refusal = timed("the longest refused change", lambda: change_wheels(replies[0][1], 1, 10_000))
    assert status == 400 and "up to 60 wheels" in refusal["message"], refusal

    batches = timed("listing them", lambda: call("batches/list"))["batches"]
    print(f"each is listed in {len(json.dumps(batches[0], separators=(',', ':')))} bytes")
    timed("canceling them", lambda: [call("canceling/cancel", seen=batch) for batch in batches])
    call("cellar/set_special_days", first=date_of(first + 1456), minutes=100_000, reason="")


def fill_the_cellar():
    call("account/sign_in", email=EMAIL, password=PASSWORD)
    call("people/invite", name="A farm", email="farm@example.com", role="farmer")
    desk = call("booking/desk")
    # Starting tomorrow keeps the test right if it runs across midnight.
    farm, first = desk["farms"][0]["id"], desk["today"] + 1

    def book(entry, wheels, day):
        arrival = date_of(day)
        return post("booking/book", seen=entry, wheels=wheels, arrival=arrival, note="", for_farm=farm)

    open_one_day_a_week(book, first)
    set_capacity(100)
    longest = add_recipe("Longest", 730)
    with ThreadPoolExecutor(16) as crowd:
        replies = timed("32 at once", lambda: list(crowd.map(lambda _: book(longest, 10, first), range(32))))
    assert sorted(status for status, _ in replies) == [200] * 10 + [400] * 22, replies

    # With 10 more places, just 5 of those batches can have 2 more wheels.
    set_capacity(110)
    accepted = [batch_id for status, batch_id in replies if status == 200]
    with ThreadPoolExecutor(10) as crowd:
        replies = timed("10 changes at once", lambda: list(crowd.map(lambda it: change_wheels(it, 10, 12), accepted)))
    assert sorted(status for status, _ in replies) == [200] * 5 + [400] * 5, replies

    # A late shortage makes the search for another date read the most days.
    set_capacity(1_000_000)
    call("cellar/set_special_days", first=date_of(first + 1459), minutes=20, reason="")
    status, refusal = timed("the longest search", lambda: book(longest, 10_000, first))
    assert status == 400 and "No later date" in refusal["message"], refusal

    usual = add_recipe("Usual", 30)
    replies = timed("1,000 batches", lambda: [book(usual, 50, first + n % 300) for n in range(1000)])
    assert all(status == 200 for status, _ in replies)
    timed("a change of minutes", lambda: set_capacity(1_000_000, [99_999] * 7))
    return first


def take_many_names():
    """Each new name is compared with every other, so these are as long and as odd as names can be."""
    def name(number, length):
        return f"{number:04}" + ("É\u200b\u00a0" * length)[: length - 4]

    def invite(number, address):
        return post("people/invite", name=name(number, 100), email=f"{address}@example.com", role="hand")[0]

    assert timed("300 invitations", lambda: [invite(n, f"hand{n}") for n in range(300)]) == [200] * 300
    with ThreadPoolExecutor(16) as crowd:
        statuses = timed("16 of one name", lambda: list(crowd.map(lambda n: invite(300, f"twin{n}"), range(16))))
    assert sorted(statuses) == [200] + [400] * 15, statuses
    timed("300 recipes", lambda: [add_recipe(name(n, 60), 730) for n in range(300)])


def check_the_cellar(first):
    assert len(timed("all batches", lambda: call("batches/list"))["batches"]) == 100 + 1010
    timed("a month", lambda: call("planning/month", date=date_of(first + 150)))

    # The ten long batches are in, with 4 usual ones for each of the 60 days up to this one. Each is
    # turned and washed, for a minute apiece.
    work = timed("a work list", lambda: call("work/list", date=date_of(first + 70)))
    assert sum(job["minutes"] for job in work["jobs"]) == (10 + 4 * 60) * 2


def set_the_longest_runs(first):
    def set_run(start, length, minutes):
        run = {"first": date_of(start), "last": date_of(start + length - 1), "minutes": minutes, "reason": "x" * 60}
        return post("cellar/set_special_days", **run)

    # Every batch has left by then.
    later = first + 1500
    assert timed("closing 92 days", lambda: set_run(later, 92, 0))[0] == 200
    status, refusal = timed("a run that ends on the first", lambda: set_run(later - 91, 92, 100_000))
    assert status == 400 and "is closed as a special day" in refusal["message"], refusal
    assert timed("92 days with batches", lambda: set_run(first, 92, 100_000))[0] == 200


def disable_a_master():
    """The 301 hands who are still only invited go with them, and the invited farm stays."""
    leaver = next(person for person in call("people/list") if person["email"] == SECOND_EMAIL)
    timed("disabling a master", lambda: call("people/set_disabled", id=leaver["id"], is_disabled=True))
    disabled = [person["role"] for person in call("people/list") if person["is_disabled"]]
    assert disabled == ["hand"] * 301 + ["master"], disabled


def main():
    server = start()
    try:
        first = fill_the_cellar()
        take_many_names()
        server.kill()
        server.wait()
        server = timed("a restart", lambda: start(SECOND_EMAIL))
        check_the_cellar(first)
        set_the_longest_runs(first)
        disable_a_master()
    finally:
        server.kill()
        server.wait()


main()
