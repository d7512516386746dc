#!/usr/bin/env python3
"""Runs the built program behind a gateway that has stopped taking its notices."""
import atexit
import json
import os
import select
import signal
import socket
import subprocess
import threading
import time

signal.alarm(150)


def lines(*messages):
    return "".join(json.dumps(message) + "\n" for message in messages).encode()


def report(kiosk, cash):
    return {"type": "report", "kiosk": kiosk, "taken_in": cash, "paid_out": 0}


OFFER = lines(report("gikomba", 150000), report("ngara", 6000))
ACCEPTS = lines(*({"type": "accept", "trip": 1, "kiosk": kiosk} for kiosk in ("gikomba", "ngara")))
PICKUP, DELIVERY = (lines({"type": word, "trip": 1, "runner": "otieno"}) for word in ("picked_up", "delivered"))


class Service:
    """A worker's books, its named pipe and its gateway, which all outlast its runs."""

    def __init__(self, name, gateway, crowd):
        os.mkdir(name)
        self.name, self.crowd = name, [f"kibera{n}" for n in range(crowd)]
        kiosks = {
            "gikomba": {"place": {"lat": -1.2833, "lon": 36.8394}, "reserve": 20000, "ceiling": 120000},
            "ngara": {"place": {"lat": -1.2745, "lon": 36.8263}, "reserve": 10000, "ceiling": 70000},
        }
        for kiosk in self.crowd:
            kiosks[kiosk] = {"place": {"lat": -1.3133, "lon": 36.7876}, "reserve": 10000, "ceiling": 70000}
        runners = {"otieno": {"base": {"lat": -1.2864, "lon": 36.8282}}}
        with open(f"{name}/network.json", "w") as file:
            json.dump({"carry_limit": 50000, "kiosks": kiosks, "runners": runners}, file)
        os.mkfifo(f"{name}/feed")
        self.feed = os.open(f"{name}/feed", os.O_RDWR)
        self.gateway, self.output = os.pipe() if gateway == "pipe" else (end.detach() for end in socket.socketpair())
        self.taken = self.log = b""

    def start(self, *options):
        self.worker = subprocess.Popen(
            [os.environ["PROGRAM"], "--network", "network.json", "--state", "books", *options, "feed"],
            cwd=self.name, stdout=self.output, stderr=subprocess.PIPE,
        )
        atexit.register(self.worker.kill)

    def send(self, data):
        assert os.write(self.feed, data) == len(data)

    def crowd_reports(self):
        return lines(*(report(kiosk, 4000) for kiosk in self.crowd))

    def take_until(self, text):
        while text not in self.taken:
            assert select.select([self.gateway], [], [], 30)[0], f"{self.name}: no {text}"
            self.taken += os.read(self.gateway, 1 << 20)

    def stop(self, is_taking):
        self.worker.terminate()
        while self.worker.poll() is None:
            if select.select([self.gateway] if is_taking else [], [], [], 0.05)[0]:
                self.taken += os.read(self.gateway, 1 << 20)
        assert self.worker.returncode == -signal.SIGTERM, self.name
        self.log += self.worker.stderr.read()

    def notices(self):
        assert self.log == b"", self.log
        os.close(self.output)
        with open(self.gateway, "rb") as rest:
            return [json.loads(line) for line in (self.taken + rest.read()).splitlines()]


def check_stop(gateway, crowd):
    """A delivery outlasts a stop, and the two runs write each notice once, in order."""
    service = Service(f"stop_{gateway}_{crowd}", gateway, crowd)
    service.start()
    for data, answer in (OFFER, b'"offered"'), (ACCEPTS, b'"assigned"'), (PICKUP, b'"picked_up"'):
        service.send(data)
        service.take_until(answer)

    def send_the_rest():
        service.send(service.crowd_reports())
        time.sleep(3)
        service.send(DELIVERY)

    threading.Thread(target=send_the_rest, daemon=True).start()
    time.sleep(4)
    service.stop(is_taking=False)

    service.start()
    service.take_until(b'"event":"delivered"')
    service.stop(is_taking=True)
    notices = service.notices()
    assert [notice["event"] for notice in notices if notice["type"] == "trip"] == [
        "offered", "agreed", "assigned", "picked_up", "delivered",
    ]
    assert [notice["kiosk"] for notice in notices if notice["type"] == "shortage"] == service.crowd
    assert notices[-1]["totals"]["delivered"] == 34000 and notices[-1]["open"] == []


def check_prompt_owners(gateway):
    """Accepts that were read in time count, though the gateway only catches up after they were due."""
    service = Service(f"prompt_{gateway}", gateway, 2500)
    service.start("--answer-within", "6s")
    service.send(OFFER)
    service.take_until(b'"offered"')
    service.send(service.crowd_reports())
    time.sleep(1)
    service.send(ACCEPTS)
    time.sleep(6)
    service.take_until(b'"assigned"')
    service.stop(is_taking=True)
    events = [notice["event"] for notice in service.notices() if notice["type"] == "trip"]
    assert events == ["offered", "agreed", "assigned"], events


check_prompt_owners("socket")
check_stop("socket", 2500)
check_stop("pipe", 2500)
check_stop("pipe", 20000)  # The worker stops reading, with some of these in hand and the rest in the pipe.
