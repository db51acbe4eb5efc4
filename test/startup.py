#!/usr/bin/env python3
"""Checks that the built server refuses to start with a bad token's name, or on data that's in use."""
from harness import PORT, TOKENS, Client, running_server, server_process


def check_a_name_without_a_role():
    with server_process(TOKENS=f"ann:{TOKENS['analyst.ann']}") as server:
        assert server.wait(60) == 2


def check_a_second_server_on_the_same_data():
    with running_server():
        shop = Client("source.shop")
        assert shop.send(["EVENT shop v1 purchase {}"]) == ["OK 1"]
        with server_process("--data", "data", port=PORT + 1) as second:
            assert second.wait(60) == 3
        assert shop.send(["EVENT shop v1 purchase {}"]) == ["OK 2"]


check_a_name_without_a_role()
check_a_second_server_on_the_same_data()
