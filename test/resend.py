#!/usr/bin/env python3
"""Resends records to the built server: with its quota used up, after a kill, and at the largest sizes."""
import shutil
from concurrent.futures import ThreadPoolExecutor

from harness import Client, fresh_server, running_server


def check_a_full_quota():
    first, second = (f'EVENT shop v1 purchase {{"event_id":"{id}"}}' for id in ["a1", "a2"])
    with running_server(quota_mb=1):
        shop = Client("source.shop")
        assert shop.send([first]) == ["OK 1"]
        replies = [each for _ in range(63) for each in shop.send(["EVENT shop v1 purchase {}"] * 1000)]
        assert [each for each in replies if each.startswith("OK")] == [f"OK {i + 2}" for i in range(62_443)]
        assert shop.send([first, second]) == ["OK 1", "ERR quota the source has used up its quota"]

    with running_server(quota_mb=2):
        assert Client("source.shop").send([second, first]) == ["OK 62445", "OK 1"]
    shutil.rmtree("data")


def check_the_longest_records():
    """Their labels and ids are the longest too, and the ids only differ at the end."""
    heads = [f'EVENT shop {"r" * 100} {"e" * 100} {{"event_id":"{i:0100}"}}' for i in range(500)]
    lines = [head.ljust(65_536) for head in heads]
    confirmations = [f"OK {i + 1}" for i in range(500)]
    with running_server(quota_mb=100), ThreadPoolExecutor(4) as pool:
        assert list(pool.map(lambda _: Client("source.shop").send(lines), range(4))) == [confirmations] * 4

    with fresh_server(quota_mb=100):
        shop = Client("source.shop")
        assert shop.send(lines) == confirmations
        assert all(each.startswith("ERR conflict") for each in shop.send(heads))


check_a_full_quota()
check_the_longest_records()
