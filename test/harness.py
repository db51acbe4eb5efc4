"""What the scripts in test/ and slow/ share: starting the built server, and talking to it."""
import itertools
import json
import os
import random
import shutil
import socket
import subprocess
from collections import Counter
from contextlib import contextmanager

PORT = int(os.environ["PORT"])
NAMES = ["source.shop", "source.other", "analyst.ann"]
TOKENS = {name: f"a-token-for-{name.replace('.', '-')}-0123" for name in NAMES}


@contextmanager
def server_process(*flags, port=PORT, **variables):
    """Starts the server with these flags and environment variables, and kills it at the end."""
    command = [os.environ["PROGRAM"], "--listen", f"127.0.0.1:{port}", *flags]
    tokens = ",".join(f"{name}:{token}" for name, token in TOKENS.items())
    server = subprocess.Popen(command, env={**os.environ, "TOKENS": tokens, **variables}, stdout=subprocess.PIPE)
    try:
        yield server
    finally:
        server.kill()
        server.wait()


@contextmanager
def running_server(quota_mb=None, **variables):
    """The same, once it's listening. It leaves its data."""
    flags = [] if quota_mb is None else ["--quota-mb", str(quota_mb)]
    with server_process(*flags, **variables) as server:
        assert server.stdout.readline().startswith(b"listening"), "the server didn't start"
        yield server


@contextmanager
def fresh_server(quota_mb):
    """The same, but it removes its data at the end."""
    try:
        with running_server(quota_mb):
            yield
    finally:
        shutil.rmtree("data")


class Client:
    def __init__(self, name):
        self.socket = socket.create_connection(("127.0.0.1", PORT), timeout=120)
        self.replies = self.socket.makefile(encoding="utf-8")
        assert self.send([f"AUTH {TOKENS[name]}"]) == ["OK"]

    def send(self, lines):
        """Returns the first line of each reply."""
        self.socket.sendall("".join(f"{line}\n" for line in lines).encode())
        return [self.replies.readline().rstrip("\n") for _ in lines]

    def send_all(self, lines):
        """Sends any number of records or reports, which all have to be confirmed."""
        for at in range(0, len(lines), 200):
            window = lines[at : at + 200]
            for line, reply in zip(window, self.send(window)):
                assert reply.startswith("OK " if line.startswith("EVENT") else "OK"), reply

    def ask(self, request):
        """Returns the lines before the closing OK."""
        lines = self.send([request])
        while lines[-1].startswith("{"):
            lines.append(self.replies.readline().rstrip("\n"))
        assert lines[-1].startswith("OK"), f"{request[:60]} gave {lines[-1]!r}"
        return lines[:-1]

    def query(self, request):
        return [json.loads(line) for line in self.ask(request)]


def ordinary_records():
    rng = random.Random(1)
    while True:
        yield "view", {f"field_{i}": rng.randrange(10**5, 10**6) for i in range(20)}


def fill_quota(records, at_once):
    """Sends (event, record) pairs until one is refused. Returns its event, and how many each saved."""
    shop, saved = Client("source.shop"), Counter()
    while True:
        window = list(itertools.islice(records, at_once))
        lines = [f"EVENT shop v1 {event} {json.dumps(record, separators=(',', ':'))}" for event, record in window]
        for (event, _), reply in zip(window, shop.send(lines)):
            if reply.startswith("ERR quota"):
                return event, saved
            saved[event] += 1
            assert reply == f"OK {saved[event]}", reply


def data_files():
    return [os.path.join(folder, name) for folder, _, names in os.walk("data") for name in names]


def folder_mb():
    size = 0
    for path in data_files():
        try:
            size += os.path.getsize(path)
        except FileNotFoundError:
            pass  # The store has just merged it into another.
    return size / 1e6
