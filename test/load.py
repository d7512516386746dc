#!/usr/bin/env python3
"""Feeds the built program half a million reports from 5,000 kiosks, among replies that are no use.

The short kiosks are all too far from the overflowing ones, so every search for a partner is in vain.
"""
import json
import os
import subprocess

KIOSKS, ROUNDS = 5000, 100

with open("network.json", "w") as file:
    json.dump({
        "carry_limit": 50000,
        "kiosks": {
            f"k{n}": {"place": {"lat": n / 50000, "lon": 36 + n % 2}, "reserve": 10000, "ceiling": 90000}
            for n in range(KIOSKS)
        },
        "runners": {f"r{n}": {"base": {"lat": 0, "lon": 36}} for n in range(10)},
    }, file)

with open("feed", "w") as file:
    for turn in range(ROUNDS):
        for n in range(KIOSKS):
            report = {"type": "report", "kiosk": f"k{n}", "taken_in": n % 2 * 200000 + turn, "paid_out": turn}
            print(json.dumps(report), file=file)
            if n % 500 == 0:
                print(json.dumps({"type": "accept", "trip": 0, "kiosk": "k0"}), file=file)

ran = subprocess.run(
    [os.environ["PROGRAM"], "--network", "network.json", "--state", "books", "feed"],
    capture_output=True, check=True, timeout=120,
)
*alerts, summary = map(json.loads, ran.stdout.splitlines())
assert [alert["reason"] for alert in alerts] == ["no_partner"] * (KIOSKS // 2)
assert len(summary["unmet"]) == len(summary["overflowing"]) == KIOSKS // 2

# In service, replies about trips that were never offered mustn't hold up the rest.
with open("feed") as file:
    reports = [next(file) for _ in range(2 * KIOSKS)]
strays = [json.dumps({"type": "accept", "trip": 1 + n % 2 * n, "kiosk": "k0"}) + "\n" for n in range(len(reports))]
ran = subprocess.run(
    [os.environ["PROGRAM"], "--network", "network.json", "--state", "other_books"],
    input="".join(report + stray for report, stray in zip(reports, strays)),
    capture_output=True, check=True, text=True, timeout=30,
)
assert len(json.loads(ran.stdout.splitlines()[-1])["unmet"]) == KIOSKS // 2

# The short kiosks use up the limits of 200 depots, and the runners who are left over take deposits.
DEPOTS, RUNNERS = 200, 300
with open("network.json") as file:
    network = json.load(file)
network["runners"] = {f"r{n}": {"base": {"lat": 0, "lon": 36}} for n in range(RUNNERS)}
network["depots"] = {
    f"d{n}": {"place": {"lat": n / 2000, "lon": 36.5}, "reach_km": 100, "daily_limit": 50000}
    for n in range(DEPOTS)
}
with open("network.json", "w") as file:
    json.dump(network, file)
with open("feed") as feed, open("payday", "w") as file:
    for n in range(DEPOTS):
        print(json.dumps({"type": "open", "depot": f"d{n}"}), file=file)
    file.writelines(feed)

ran = subprocess.run(
    [os.environ["PROGRAM"], "--network", "network.json", "--state", "payday_books", "payday"],
    capture_output=True, check=True, timeout=120,
)
summary = json.loads(ran.stdout.splitlines()[-1])
assert [depot["left"] for depot in summary["depots"]] == [0] * DEPOTS
assert [trip["giver"][0] for trip in summary["open"]] == ["d"] * DEPOTS + ["k"] * (RUNNERS - DEPOTS)
assert sum(kiosk["reason"] == "depot_limit" for kiosk in summary["unmet"]) == KIOSKS // 2 - DEPOTS
