#!/usr/bin/env python3
"""Stops and starts the built program on a busy pipe, and checks that no line is lost or split.

The pipe is written in blocks that end anywhere in a line. Each line is a reply that's only logged.
"""
import json
import os
import signal
import subprocess
import threading

LINE = (json.dumps({"type": "refuse", "trip": 0, "kiosk": "ngara"}) + "\n").encode()

with open("network.json", "w") as file:
    json.dump({"carry_limit": 50000, "kiosks": {}, "runners": {}}, file)
os.mkfifo("pipe")


def write(stop, counts):
    pending = b""
    with open("pipe", "wb", buffering=0) as pipe:
        while not stop.is_set():
            pending += LINE * 100
            counts.append(100)
            pending = pending[pipe.write(pending[:-7]):]
        pipe.write(pending)


for feeds in [], ["pipe"]:
    stop, counts, log = threading.Event(), [], []
    writer = threading.Thread(target=write, args=(stop, counts), daemon=True)
    writer.start()
    with open("pipe", "rb") as pipe:
        for is_last in False, False, False, True:
            worker = subprocess.Popen(
                [os.environ["PROGRAM"], "--network", "network.json", "--state", "books", *feeds],
                stdin=pipe, stdout=subprocess.DEVNULL, stderr=subprocess.PIPE,
            )
            log.append(worker.stderr.readline())
            if is_last:
                stop.set()
            else:
                worker.terminate()
            log += worker.stderr.readlines()
            assert worker.wait() == (0 if is_last else -signal.SIGTERM)
    writer.join()
    assert [line for line in log if b": ignored: " not in line] == []
    assert len(log) == sum(counts)
