#!/usr/bin/env python3
"""Floods the built worker with an election the size of Ghana's, and kills it partway through."""
import csv
import json
import os
import random
import subprocess
import time
from pathlib import Path

STATIONS, REGIONS, TEXTS_PER_FILE = 40_000, 16, 10
CANDIDATES = ["C" + letter for letter in "ABCDEFGHIJKL"]
rng = random.Random(1)


def phone(station, observer):
    return f"02{observer}{station:07}"


def report(station, observer, votes, total, hour):
    figures = [f"{code} {count}" for code, count in zip(CANDIDATES, votes)]
    parts = [figures[:7], figures[7:] + ["REJ 2", f"TOTAL {total}"]]
    return [
        {
            "from": phone(station, observer),
            "sent": f"2024-12-07T{hour}:0{number}:00Z",
            "text": f"S{station} {number}/2 {' '.join(part)}",
        }
        for number, part in enumerate(parts, 1)
    ]


def make_texts():
    """Returns the texts in a random order, the votes of each station that should count, and the
    stations where an observer's problem should be chased."""
    texts, counted, chased = [], {}, set()
    for station in range(STATIONS):
        votes = [rng.randrange(60) for _ in CANDIDATES]
        total = sum(votes) + 2
        story = rng.choice(["agreed"] * 7 + ["corrected", "wrong", "disputed"])
        texts += report(station, 0, votes, total + (story in ("corrected", "wrong")), 18)
        if story == "agreed":
            texts += report(station, 1, votes, total, 18)
        elif story == "corrected":
            texts += report(station, 0, votes, total, 19)
            # His colleague's second part is lost, and her first may differ from his.
            slip = station % 2
            texts += report(station, 1, [votes[0] + slip] + votes[1:], total + slip, 18)[:1]
        elif story == "disputed":
            texts += report(station, 1, [votes[0] + 1] + votes[1:], total + 1, 18)
        if story in ("agreed", "corrected"):
            counted[station] = votes
        if story == "wrong" or (story == "corrected" and slip):
            chased.add(f"S{station}")
    texts += rng.sample(texts, len(texts) // 20)  # The network delivers some twice.
    rng.shuffle(texts)
    return texts, counted, chased


def write(name, lines):
    Path("vote", name).write_text("\n".join(lines) + "\n")


def run_worker(files_left, stop):
    # No gateway is listening, so every question fails, which mustn't hold up the count.
    settings = {**os.environ, "SMS_URL": os.environ["URL"], "SMS_TOKEN": "test"}
    command = [os.environ["PROGRAM"], "run", "vote", "--escalate-after", "1us"]
    worker = subprocess.Popen(command, env=settings)
    deadline = time.monotonic() + 120
    try:
        while len(os.listdir("vote/inbox")) > files_left:
            assert worker.poll() is None and time.monotonic() < deadline
            time.sleep(0.02)
    finally:
        stop(worker)
    return worker.wait()


os.makedirs("vote/inbox")
write("candidates.csv", ["code"] + CANDIDATES)
stations = [f"S{n},Region {n % REGIONS},800" for n in range(STATIONS)]
write("stations.csv", ["station,region,registered"] + stations)
observers = [f"{phone(n, each)},Observer,S{n}" for n in range(STATIONS) for each in (0, 1)]
write("observers.csv", ["phone,name,station"] + observers)
texts, counted, chased = make_texts()
for at in range(0, len(texts), TEXTS_PER_FILE):
    write(f"inbox/{at}", map(json.dumps, texts[at : at + TEXTS_PER_FILE]))

began = time.monotonic()
run_worker(len(texts) // TEXTS_PER_FILE // 2, subprocess.Popen.kill)
write("inbox/again", [json.dumps(texts[0])])  # The second run always has something to wait for.
assert run_worker(0, subprocess.Popen.terminate) == 0
print(f"{len(texts)} texts in {time.monotonic() - began:.1f} s")

*regions, nation = csv.DictReader(open("vote/totals.csv"))
assert len(regions) == REGIONS
for number, row in enumerate(regions):
    sheets = [votes for station, votes in counted.items() if station % REGIONS == number]
    assert int(row["accepted"]) == len(sheets), row
    assert [int(row[code]) for code in CANDIDATES] == [sum(each) for each in zip(*sheets)], row
for column in list(nation)[3:]:
    assert int(nation[column]) == sum(int(row[column]) for row in regions), column

calls = list(csv.DictReader(open("vote/calls.csv")))
assert {row["station"] for row in calls if row["reason"] != "conflict"} == chased

# The two observers at a disputed station are next to each other, and each row has both reports.
conflicts = [row for row in calls if row["reason"] == "conflict"]
assert len(conflicts) == 2 * int(nation["disputed"]) > 0
for at, row in enumerate(conflicts):
    assert row["other_reports"] == "Observer: " + conflicts[at ^ 1]["last_good_report"], row
