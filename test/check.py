#!/usr/bin/env python3
"""Times CHECK on the built server, with 1,000 reports that each read 20 events of 100 fields."""
import json
import time

from harness import Client, fresh_server

EVENTS = [f"e{i:02}" for i in range(20)]
FIELDS = [f"f{i:02}" for i in range(100)]


def send_release(release, value):
    records = [json.dumps({"cart": dict.fromkeys(FIELDS, value(i))}) for i in range(1, 101)]
    lines = [f"EVENT shop {release} {event} {each}" for event in EVENTS for each in records]
    Client("source.shop").send_all(lines)


def declare_reports(reads):
    body = json.dumps(reads, separators=(",", ":"))
    Client("analyst.ann").send_all([f"REPORT shop r{i:03} {body}" for i in range(1_000)])


def timed(request):
    """Returns the seconds that it took, its number of lines and the last of them."""
    analyst = Client("analyst.ann")
    replies = analyst.socket.makefile("rb", 1 << 20)
    began, count, last = time.monotonic(), 0, None
    analyst.socket.sendall(f"{request}\n".encode())
    while (line := replies.readline()).startswith(b"{"):
        count, last = count + 1, line
    assert line == b"OK\n", line
    return time.monotonic() - began, count, json.loads(last)


def check(new, status, reasons):
    """Other scripts run meanwhile, so each command gets the best of three times."""
    rounds = [[timed(f"{command} shop v1 {new}") for command in ["COMPARE", "CHECK"]] for _ in range(3)]
    compare_time, check_time = (min(each[at][0] for each in rounds) for at in [0, 1])
    print(f"{status}: COMPARE {compare_time:.1f} s, CHECK {check_time:.1f} s", flush=True)
    assert check_time <= 2 * compare_time + 1

    _, count, last = rounds[0][1]
    assert (count, last["report"], last["status"]) == (1_000, "r999", status)
    assert [(each["event"], each["why"], each["field"]) for each in last["reasons"]] == reasons


with fresh_server(quota_mb=100):
    send_release("v1", lambda i: i)
    send_release("same", lambda i: i)
    send_release("blank", lambda _: 0)
    every_field = [(event, "blanked", f"cart.{field}") for event in EVENTS for field in FIELDS]

    # COMPARE is at its quickest with one path to a report, which still gets 2,000 reasons.
    for paths in [["cart"], [f"cart.{field}" for field in FIELDS]]:
        declare_reports(dict.fromkeys(EVENTS, paths))
        check("same", "ok", [])
        check("blank", "broken", every_field)
