#!/usr/bin/env python3
"""Fills a quota of 20 MB on the built server, and measures the data folder that it leaves."""
import itertools

from harness import Client, fill_quota, folder_mb, fresh_server, ordinary_records


def profile_counts():
    return {each["event"]: each["records"] for each in Client("analyst.ann").query("PROFILES shop")}


def check_ordinary_records():
    with fresh_server(quota_mb=20):
        _, saved = fill_quota(ordinary_records(), at_once=200)
        print(f"ordinary: {saved['view']} records in {folder_mb():.0f} MB", flush=True)
        assert saved["view"] >= 52_631


def check_long_paths(per_event):
    record = {"n" * 240: {f"k{i}": 1 for i in range(500)}}
    with fresh_server(quota_mb=20):
        refused, saved = fill_quota(((f"e{i // per_event}", record) for i in itertools.count()), at_once=1)
        size = folder_mb()
        print(f"long paths, {per_event} to an event: {sum(saved.values())} records in {size:.0f} MB", flush=True)
        assert size < 200
        assert saved and refused not in saved and profile_counts() == saved
        assert Client("source.other").send(['EVENT other v1 view {"a":1}']) == ["OK 1"]


check_ordinary_records()
check_long_paths(per_event=1)
check_long_paths(per_event=100)
