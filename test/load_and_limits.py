#!/usr/bin/env python3
"""Checks the built server in 256 MB: with many senders, after a kill, and on the largest inputs.

At the end it has to stop cleanly, and leave data that only its own user can read.
"""
import json
import os
import random
import time
from concurrent.futures import ThreadPoolExecutor

from harness import Client, data_files, running_server

SHOP, ANALYST = "source.shop", "analyst.ann"


def purchase(rng, release):
    cents = round(rng.lognormvariate(8, 1))
    record = {"country": rng.choice(["US", "US", "DE", "FR"]), "items": [{"qty": rng.randint(1, 3)}]}
    order, user = rng.randrange(10**6), f"u{rng.randrange(10**6)}"
    if release == "v1":
        record.update(price=cents / 100, userId=user, order=order, campaign=rng.choice(["tv", "web"]))
        if rng.random() < 0.001:
            record["gift_note"] = "enjoy"
    else:
        record.update(price=cents, user={"id": user}, order=str(order))
    return f"EVENT shop {release} purchase {json.dumps(record)}"


def send_two_releases_at_once():
    def send(seed):
        rng = random.Random(seed)
        Client(SHOP).send_all([purchase(rng, ["v1", "v2"][i % 2]) for i in range(1000)])

    with ThreadPoolExecutor(20) as pool:
        list(pool.map(send, range(20)))
    Client(ANALYST).ask('REPORT shop revenue {"purchase":["price","campaign"]}')


def check_the_findings():
    analyst = Client(ANALYST)
    heading, *findings = analyst.query("COMPARE shop v1 v2")
    assert (heading["old_records"], heading["new_records"]) == (10_000, 10_000), heading
    assert [(each["field"], each["finding"], each["reports"]) for each in findings] == [
        ("campaign", "missing", ["revenue"]),
        ("gift_note", "undecided", []),
        ("order", "type_changed", []),
        ("price", "unit_changed", ["revenue"]),
        ("userId", "renamed", []),
    ], findings
    for release, side in [("v1", "old"), ("v2", "new")]:
        assert findings[3][side]["examples"]
        for example in findings[3][side]["examples"]:
            [record] = analyst.query(f"RECORD shop {release} purchase {example['record']}")
            assert record["price"] == float(example["value"]), (record, example)


def check_the_longest_line():
    labels = f"shop {'r' * 100} {'e' * 100}"
    room = 65_536 - len(f"EVENT {labels} ")
    name = "n" * 250
    many_values = f'{{"{name}":[{",".join(["1"] * 32_000)}]}}'.ljust(room)
    many_fields = f'{{"{name}":{json.dumps({str(i): 1 for i in range(5_900)})}}}'.ljust(room)
    for number, record in enumerate([many_values, many_fields], 1):
        Client(SHOP).ask(f"EVENT {labels} {record}")
        assert Client(ANALYST).ask(f"RECORD {labels} {number}") == [record]


def check_the_widest_comparison():
    """All 500 fields are renamed, and each could be the replacement of any other."""
    rng = random.Random(1)
    for release, name in [("v1", "price_{}"), ("v2", "amount_{}_cents")]:
        scale = 0.01 if release == "v1" else 1
        records = [
            {name.format(i): round(rng.randint(500, 9000) * scale, 2) for i in range(500)}
            for _ in range(100)
        ]
        Client(SHOP).send_all([f"EVENT shop {release} wide {json.dumps(each)}" for each in records])

    findings = Client(ANALYST).query("COMPARE shop v1 v2 wide")[1:]
    pairs = [(each["field"], each["new_field"]) for each in findings if each["finding"] == "renamed"]
    assert len(pairs) == len({old for old, _ in pairs}) == len({new for _, new in pairs}) == 500


def check_the_longest_paths():
    """The same, with the longest paths, as one word or many, and with short or long values."""
    for event, word, size in [("long", "{0}{0}", 1), ("wordy", "{0}_", 1), ("full", "{0}{0}", 100)]:
        old, new = (word.format(letter) * 124 for letter in "ab")
        for release, name in [("v1", old), ("v2", new)]:
            records = [
                {name: {f"{i}_tax": str(n).ljust(size, "x") for i in range(500)}} for n in range(100)
            ]
            Client(SHOP).send_all([f"EVENT shop {release} {event} {json.dumps(each)}" for each in records])

        findings = Client(ANALYST).query(f"COMPARE shop v1 v2 {event}")[1:]
        assert len(findings) == 500
        assert all(each["new_field"] == each["field"].replace(old, new) for each in findings)


def check_the_longest_reports():
    """Each fills its line with paths, and only the last covers a field."""
    analyst = Client(ANALYST)
    paths = [f"p{i}" for i in range(8_000)] + ["price_0"]
    for i in range(50):
        analyst.ask(f"REPORT shop long{i:02} {json.dumps({'wide': paths}, separators=(',', ':'))}")

    heading, *findings = analyst.query("COMPARE shop v1 v2 wide")
    names = [f"long{i:02}" for i in range(50)]
    assert heading["unmatched"] == [{"report": name, "path": path} for name in names for path in paths[:-1]]
    assert all(each["reports"] == (names if each["field"] == "price_0" else []) for each in findings)


def check_that_the_data_is_private():
    """Another user of the machine could otherwise read any client's records."""
    paths = data_files()
    assert paths
    for path in ["data", *paths]:
        assert os.stat(path).st_mode & 0o077 == 0, path


def timed(step):
    began = time.monotonic()
    step()
    print(f"{step.__name__}: {time.monotonic() - began:.1f} s", flush=True)


with running_server(STET_MEMORY="256M"):
    timed(send_two_releases_at_once)

with running_server(STET_MEMORY="256M") as server:
    timed(check_the_findings)
    timed(check_the_longest_line)
    timed(check_the_widest_comparison)
    timed(check_the_longest_paths)
    timed(check_the_longest_reports)
    server.terminate()
    assert server.wait(60) == 0, "the server didn't stop cleanly"

check_that_the_data_is_private()
