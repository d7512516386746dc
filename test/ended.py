#!/usr/bin/env python3
"""Closes the built program's named pipes one by one, and checks what it logs."""
import json
import os
import signal
import subprocess

signal.alarm(100)

with open("network.json", "w") as file:
    json.dump({"carry_limit": 50000, "kiosks": {}, "runners": {}}, file)
for name in "reports", "replies":
    os.mkfifo(name)


def log_so_far(worker, pipe):
    """Sends replies that are only logged, and returns what else has been logged by then."""
    lines = []
    for _ in range(2):
        pipe.write(b'{"type":"refuse","trip":0,"kiosk":"ngara"}\n')
        while ": ignored: " not in (line := worker.stderr.readline()):
            assert line, "the worker stopped"
            lines.append(line)
    return lines


worker = subprocess.Popen(
    [os.environ["PROGRAM"], "--network", "network.json", "--state", "books", "reports", "replies"],
    stdout=subprocess.DEVNULL, stderr=subprocess.PIPE, text=True,
)
reports, replies = open("reports", "wb", buffering=0), open("replies", "wb", buffering=0)
assert log_so_far(worker, replies) == []
replies.close()
log = log_so_far(worker, reports)
assert len(log) == 1 and "replies" in log[0] and "ended" in log[0], log
reports.close()
assert worker.stderr.read() == "" and worker.wait() == 0
