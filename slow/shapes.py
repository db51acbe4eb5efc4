#!/usr/bin/env python3
"""Checks that no shape of records leaves a folder over twice that of ordinary ones.

After `stet build`, run `PROGRAM=$PWD/tmp/main PORT=7400 slow/shapes.py`. It takes several minutes.
"""
import itertools
import os
import random
import string
import sys
import tempfile
import time

sys.path.insert(0, os.path.join(os.path.dirname(os.path.abspath(__file__)), "..", "test"))
from harness import fill_quota, folder_mb, fresh_server, ordinary_records

rng = random.Random(1)


def noise(size):
    """The store compresses its files, and can't compress this."""
    return "".join(rng.choices(string.ascii_letters + string.digits, k=size))


def repeated(per_event, make_record):
    return ((f"{i // per_event:x}", make_record(i % per_event)) for i in itertools.count())


def rewritten(events, path_size):
    """Makes large profiles, and then has empty records rewrite each in turn."""
    for event in range(events):
        for _ in range(2):
            yield event, {noise(path_size): 1 for _ in range(250)}
    for i in itertools.count():
        yield i % events, {}


def shapes(quota_mb):
    """Each has its name, how many records to send at once, and its records."""
    short_paths = [f"{i:x}" for i in range(500)]
    yield "empty", 1000, repeated(10**9, lambda _: {})
    yield "empty, each a new event", 1000, repeated(1, lambda _: {})
    for size in [8, 100]:
        yield f"ids of {size} bytes", 1000, repeated(10**9, lambda _: {"event_id": noise(size)})
    yield "large", 10, repeated(10**9, lambda _: {"a": noise(60_000)})
    yield "long labels", 10, ((noise(100), dict.fromkeys(short_paths, 1)) for _ in itertools.count())
    for n in [1, 100, 1000]:
        yield f"short paths, {n} to an event", 10, repeated(n, lambda _: dict.fromkeys(short_paths, 1))
        yield f"long paths, {n} to an event", 10, repeated(n, lambda _: {"n" * 250: dict.fromkeys(short_paths, 1)})
    yield "values that grow", 10, repeated(270, lambda i: {path: noise(1 if i < 100 else 100) for path in short_paths})
    yield "long paths, rewritten", 1000, rewritten(quota_mb * 2 // 9, 250)
    yield "short paths, rewritten", 1000, rewritten(quota_mb * 3, 3)


def folder_after(records, at_once, quota_mb):
    with fresh_server(quota_mb):
        fill_quota(records, at_once)
        time.sleep(2)
        return folder_mb()


with tempfile.TemporaryDirectory() as folder:
    os.chdir(folder)
    for quota_mb in [20, 100]:
        ordinary = folder_after(ordinary_records(), 200, quota_mb)
        print(f"{quota_mb} MB, ordinary: {ordinary:.0f} MB", flush=True)
        for name, at_once, records in shapes(quota_mb):
            size = folder_after(records, at_once, quota_mb)
            print(f"{quota_mb} MB, {name}: {size:.0f} MB", flush=True)
            assert size <= 2 * ordinary
