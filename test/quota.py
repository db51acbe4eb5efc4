#!/usr/bin/env python3
"""Fills a quota of 20 MB on the built server, and measures the data folder that it leaves."""
import itertools
import json
import os
import random
import shutil
import socket
import subprocess
from collections import Counter
from contextlib import contextmanager

PORT = int(os.environ["PORT"])
NAMES = ["source.shop", "source.other", "analyst.ann"]
TOKENS = {name: f"a-token-for-{name.replace('.', '-')}-0123" for name in NAMES}


@contextmanager
def running_server(quota_mb):
    """Kills it at the end, and leaves its data."""
    command = [os.environ["PROGRAM"], "--listen", f"127.0.0.1:{PORT}", "--quota-mb", str(quota_mb)]
    env = {**os.environ, "TOKENS": ",".join(f"{name}:{token}" for name, token in TOKENS.items())}
    server = subprocess.Popen(command, env=env, stdout=subprocess.PIPE)
    try:
        assert server.stdout.readline().startswith(b"listening"), "the server didn't start"
        yield
    finally:
        server.kill()
        server.wait()


@contextmanager
def fresh_server(quota_mb=20):
    try:
        with running_server(quota_mb):
            yield
    finally:
        shutil.rmtree("data")


class Client:
    def __init__(self, name):
        self.socket = socket.create_connection(("127.0.0.1", PORT), timeout=120)
        self.replies = self.socket.makefile(encoding="utf-8")
        assert self.send([f"AUTH {TOKENS[name]}"]) == ["OK"]

    def send(self, lines):
        """Returns the first line of each reply."""
        self.socket.sendall("".join(f"{line}\n" for line in lines).encode())
        return [self.replies.readline().rstrip("\n") for _ in lines]


def fill_quota(records, at_once):
    """Sends (event, record) pairs until one is refused. Returns its event, and how many each saved."""
    shop, saved = Client("source.shop"), Counter()
    while True:
        window = list(itertools.islice(records, at_once))
        lines = [f"EVENT shop v1 {event} {json.dumps(record, separators=(',', ':'))}" for event, record in window]
        for (event, _), reply in zip(window, shop.send(lines)):
            if reply.startswith("ERR quota"):
                return event, saved
            saved[event] += 1
            assert reply == f"OK {saved[event]}", reply


def folder_mb():
    size = 0
    for folder, _, names in os.walk("data"):
        for name in names:
            try:
                size += os.path.getsize(os.path.join(folder, name))
            except FileNotFoundError:
                pass  # The store has just merged it into another.
    return size / 1e6


def profile_counts():
    analyst = Client("analyst.ann")
    [line], counts = analyst.send(["PROFILES shop"]), {}
    while line.startswith("{"):
        profile = json.loads(line)
        counts[profile["event"]] = profile["records"]
        line = analyst.replies.readline()
    return counts


def ordinary_records():
    rng = random.Random(1)
    while True:
        yield "view", {f"field_{i}": rng.randrange(10**5, 10**6) for i in range(20)}


def check_ordinary_records():
    with fresh_server():
        _, saved = fill_quota(ordinary_records(), at_once=200)
        print(f"ordinary: {saved['view']} records in {folder_mb():.0f} MB", flush=True)
        assert saved["view"] >= 52_631


def check_long_paths(per_event):
    record = {"n" * 240: {f"k{i}": 1 for i in range(500)}}
    with fresh_server():
        refused, saved = fill_quota(((f"e{i // per_event}", record) for i in itertools.count()), at_once=1)
        size = folder_mb()
        print(f"long paths, {per_event} to an event: {sum(saved.values())} records in {size:.0f} MB", flush=True)
        assert size < 200
        assert saved and refused not in saved and profile_counts() == saved
        assert Client("source.other").send(['EVENT other v1 view {"a":1}']) == ["OK 1"]


if __name__ == "__main__":
    check_ordinary_records()
    check_long_paths(per_event=1)
    check_long_paths(per_event=100)
