#!/usr/bin/env python3
"""Forty clerks work at once on the longest list, while the built worker is killed and restarted."""
import csv
import json
import os
import subprocess
import time
from concurrent.futures import ThreadPoolExecutor
from pathlib import Path

STATIONS, CLERKS, BACKLOG = 40_000, 40, 5_000
CANDIDATES = ["C" + letter for letter in "ABCDEFGHIJKL"]
LONG_AGO = "2024-12-07T18:00:00Z"
PROGRAM = os.environ["PROGRAM"]


def write(name, lines):
    Path("vote", name).write_text("\n".join(lines) + "\n")


def figures(votes):
    return " ".join(f"{code} {votes}" for code in CANDIDATES) + f" REJ 0 TOTAL {votes * 12}"


def start_worker():
    settings = {**os.environ, "SMS_URL": os.environ["URL"], "SMS_TOKEN": "test"}
    return subprocess.Popen([PROGRAM, "run", "vote"], env=settings)


def wait_until(is_done):
    deadline = time.monotonic() + 60
    while not is_done():
        assert worker.poll() is None and time.monotonic() < deadline
        time.sleep(0.2)


def rows(name):
    return list(csv.DictReader(open(f"vote/{name}"))) if Path("vote", name).exists() else []


def holds():
    held = [row for row in rows("calls.csv") if row["held_by"]]
    return {(row["station"], row["held_by"], row["tries"]) for row in held}


def tally(clerk, command, *words):
    line = [PROGRAM, command, "vote", *words, "--clerk", f"Clerk {clerk}"]
    return subprocess.run(line, check=True, stdout=subprocess.PIPE, text=True).stdout


def take(clerk):
    first, second = csv.DictReader(tally(clerk, "take").splitlines())
    assert first["station"] == second["station"] and first["held_by"] == f"Clerk {clerk}"
    return first["station"]


def all_at_once(title, act, meanwhile=lambda: None):
    began = time.monotonic()
    with ThreadPoolExecutor(CLERKS) as pool:
        results = pool.map(act, range(CLERKS))
        meanwhile()
    took = time.monotonic() - began
    print(f"{CLERKS} {title} in {took:.1f} s")
    assert took < 30  # It's a few seconds on an idle machine.
    return list(results)


def restart_worker():
    global worker
    worker.kill()
    worker.wait()
    worker = start_worker()


def largest(skipped):
    return {f"S{STATIONS - 1 - n}" for n in range(skipped, skipped + CLERKS)}


# Every station's two observers disagree, and every station has been tried once.
os.makedirs("vote/inbox")
write("candidates.csv", ["code"] + CANDIDATES)
stations = [f"S{n},Region {n % 16},{800 + n}" for n in range(STATIONS)]
write("stations.csv", ["station,region,registered"] + stations)
people = [(f"02{each}{n:07}", f"S{n}", 20 + each) for n in range(STATIONS) for each in (0, 1)]
observers = [f"{phone},Observer,{at}" for phone, at, _ in people]
write("observers.csv", ["phone,name,station"] + observers)
texts = [{"from": phone, "sent": LONG_AGO, "text": f"{at} {figures(n)}"} for phone, at, n in people]
write("inbox/texts", map(json.dumps, texts))
card = {"state": "free", "tries": 1, "note": "Efua: phone off, and no answer from the other"}
write("holds.json", [json.dumps({"cards": {f"S{n}": card for n in range(STATIONS)}})])

worker = start_worker()
try:
    wait_until(lambda: len(rows("calls.csv")) == 2 * STATIONS)
    held = all_at_once("takes", take, restart_worker)
    assert set(held) == largest(0)
    expected = {(station, f"Clerk {clerk}", "2") for clerk, station in enumerate(held)}
    wait_until(lambda: holds() == expected)

    all_at_once("releases", lambda clerk: tally(clerk, "release", held[clerk], "--note", "busy"))
    worker.terminate()
    assert worker.wait() == 0
    assert len(rows("calls.csv")) == 2 * STATIONS
    assert rows("totals.csv")[-1]["disputed"] == str(STATIONS)

    # The clerks go on for hours while the worker is stopped.
    held = all_at_once("takes", take)
    assert set(held) == largest(CLERKS)
    all_at_once("rulings", lambda clerk: tally(clerk, "confirm", held[clerk], figures(20)))
    ruling = json.loads(next(Path("vote/rulings").iterdir()).read_text())
    for n in range(BACKLOG):
        write(f"rulings/{n}", [json.dumps({**ruling, "station": f"S{n}"})])
    held = all_at_once("takes behind a backlog", take)
    assert set(held) == largest(2 * CLERKS)
    all_at_once("rulings behind a backlog", lambda clerk: tally(clerk, "exclude", held[clerk]))

    worker = start_worker()
    began = time.monotonic()
    wait_until(lambda: not os.listdir("vote/rulings"))
    print(f"the backlog was taken in {time.monotonic() - began:.1f} s")
    assert len(rows("calls.csv")) == 2 * (STATIONS - 2 * CLERKS - BACKLOG)
finally:
    worker.kill()
    worker.wait()
