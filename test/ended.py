#!/usr/bin/env python3
"""Closes the built program's named pipes one by one, and checks what it logs."""
import itertools
import json
import os
import signal
import subprocess

PIPES = "reports", "replies", "spare"

signal.alarm(100)

with open("network.json", "w") as file:
    json.dump({"carry_limit": 50000, "kiosks": {}, "runners": {}}, file)
open("recording", "w").close()
for name in PIPES:
    os.mkfifo(name)


def log_so_far(worker, pipe):
    """Sends replies that are only logged, and returns what else has been logged by then."""
    lines = []
    for _ in range(2):
        pipe.write(b'{"type":"refuse","trip":0,"kiosk":"ngara"}\n')
        while ": ignored: " not in (line := worker.stderr.readline()):
            assert line, "the worker stopped"
            lines.append(line)
    return lines


def check(feeds, to_close):
    """Each pipe's end is logged but the last. A signal stops the worker if any are left open."""
    worker = subprocess.Popen(
        [os.environ["PROGRAM"], "--network", "network.json", "--state", "books", *feeds],
        stdout=subprocess.DEVNULL, stderr=subprocess.PIPE, text=True,
    )
    pipes = {name: open(name, "wb", buffering=0) for name in feeds if name in PIPES}
    for pipe in pipes.values():
        assert log_so_far(worker, pipe) == []
    for name in to_close:
        pipes.pop(name).close()
        if pipes:
            log = log_so_far(worker, next(iter(pipes.values())))
            assert len(log) == 1 and f" {name}: ended" in log[0], (to_close, name, log)
    if pipes:
        worker.terminate()
    assert worker.stderr.read() == "", to_close
    assert worker.wait() == (-signal.SIGTERM if pipes else 0)
    for pipe in pipes.values():
        pipe.close()


check(["reports", "replies"], to_close=["replies", "reports"])
for count in range(len(PIPES) + 1):
    for order in itertools.permutations(PIPES, count):
        check(["recording", *PIPES], to_close=order)
