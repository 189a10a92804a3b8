#!/usr/bin/env python3
"""Starts the built server with a trial of 26 varieties, and has more gardeners than it has seed
for sign up at the same moment, while its coordinator watches or enrols others.
Unlike a scene, this runs on several real cores, and in real time."""
import collections
import concurrent.futures
import re
import tempfile
import time

from served import PASSWORD, Person, open_trial, server_in, signed_in, wait_for

VARIETIES = [f"Kale {number}" for number in range(26)]
PACKETS, GARDENERS = 2, 24


def new_gardener(port, log_path, number):
    """With SMTP=log, the server logs each code that it would have mailed."""
    def new_codes():
        with open(log_path) as log:
            return re.findall(r"(?<![\w-])\w{4}-\w{4}-\w{4}(?![\w-])", log.read())[number:]

    gardener = Person(port)
    account = dict(name=f"Gardener {number}", email=f"g{number}@example.com", password=PASSWORD)
    gardener.call("account/join", code=None, **account)
    gardener.call("account/join", code=wait_for(new_codes)[0], **account)
    return gardener


def check_longest_forecast(admin):
    """It holds up one core's sign-ups, and runs again after each save. The best of several tries
    takes about 5 ms, even if the machine is busy."""
    trial = open_trial(admin, VARIETIES, 100_000)
    seconds = []
    for _ in range(20):
        began = time.perf_counter()
        assert admin.call("forecast/of_trial", trial_id=trial) == {"more_than": 200}
        seconds.append(time.perf_counter() - began)
    assert min(seconds) < 0.05, seconds


def watch(admin, trial):
    """Returns each forecast that was given, until one says that the seed has run out."""
    seen, deadline = [], time.monotonic() + 60
    while (not seen or seen[-1][0] > 0) and time.monotonic() < deadline:
        seen.append(admin.call("forecast/of_trial", trial_id=trial)["exactly"])
    return seen


def rush(port, log_path):
    admin = signed_in(port, "admin")
    check_longest_forecast(admin)
    trial = open_trial(admin, VARIETIES, PACKETS)
    assert admin.call("forecast/of_trial", trial_id=trial) == {"exactly": [17, 1]}
    gardeners = [new_gardener(port, log_path, number) for number in range(GARDENERS)]
    with concurrent.futures.ThreadPoolExecutor(GARDENERS + 1) as pool:
        watching = pool.submit(watch, admin, trial)
        replies = pool.map(lambda it: it.post("growing/join", trial_id=trial, area="K"), gardeners)
        refusals = [body["message"] for status, body in replies if status != 200]

    # The 52 packets serve 17 households, and one is left over.
    assert refusals == ["Sorry, the last packets have been taken."] * 7, refusals
    seen = watching.result()
    assert seen == sorted(seen, reverse=True) and seen[-1] == [0, 1], seen
    assert all(left == 1 for _, left in seen), seen
    gardens = filter(None, (it.call("growing/mine", trial_id=trial) for it in gardeners))
    held = collections.Counter(it["letter"] for garden in gardens for it in garden["varieties"])
    assert sorted(held.values()) == [1] + [2] * 25, held
    rush_on_paper(admin, gardeners)


def rush_on_paper(admin, gardeners):
    trial = open_trial(admin, VARIETIES, PACKETS)
    plot = dict(name="Plot 7", area="K", phone="")
    with concurrent.futures.ThreadPoolExecutor(2 * GARDENERS) as pool:
        sent = [
            (pool.submit(admin.post, "paper/enrol", trial_id=trial, details=plot),
             pool.submit(gardener.post, "growing/join", trial_id=trial, area="K"))
            for gardener in gardeners
        ]

    cards = sorted(body for status, body in (it.result() for it, _ in sent) if status == 200)
    assert cards == list(range(1, len(cards) + 1)), cards
    assert len(cards) + sum(it.result()[0] == 200 for _, it in sent) == 17, cards
    listed = admin.call("households/list", trial_id=trial)
    assert len(listed) == 17 and sorted(it["card"] for it in listed if "card" in it) == cards, listed


with tempfile.TemporaryDirectory() as folder, server_in(folder) as port:
    rush(port, f"{folder}/log")
