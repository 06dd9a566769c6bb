#!/usr/bin/env python3
"""Runs the largest requests through the built printer, and kills it in the middle of a batch.

The test runner sets PROGRAM and PORT, and starts this in an empty folder.
"""
import os
import socket
import subprocess
import time
from concurrent.futures import ThreadPoolExecutor

PORT = int(os.environ["PORT"])


def start_printer():
    command = [os.environ["PROGRAM"], "--listen", f"127.0.0.1:{PORT}", "--speed", "1000000"]
    process = subprocess.Popen(command, stdout=subprocess.PIPE)
    assert process.stdout.readline().startswith(b"listening on")
    return process


class Client:
    def __init__(self):
        self.stream = socket.create_connection(("127.0.0.1", PORT), timeout=120).makefile("rw")

    def ask(self, request):
        self.stream.write(request + "\n")
        self.stream.flush()
        reply = self.stream.readline().rstrip("\n")
        assert reply.startswith("OK"), f"{request[:40]} got {reply}"
        return reply.split()[1:]

    def listing(self, request):
        return [self.stream.readline().rstrip("\n") for _ in range(int(self.ask(request)[0]))]

    def load(self, width, height):
        for request in ["OPEN", f"LOAD {width} {height} 1000000", "CLOSE"]:
            self.ask(request)

    def wait_until_idle(self):
        while self.ask("STATUS")[0] == "printing":
            time.sleep(0.02)

    def print_largest(self, field, values=""):
        """Prints the largest label, with the most fields, and returns the request that fetches it."""
        self.ask("TEMPLATE largest 2400 2400\n" + f"{field}\n" * 100 + "END")
        [batch] = self.ask(f"PRINT largest 1 {values}")
        self.wait_until_idle()
        return f"LABEL {batch} 1"


def check_largest_labels():
    client = Client()
    client.load(2400, 2400)

    # An "A" has 18 dots, and this is the longest text.
    text = client.print_largest("TEXT 0 0 2400 2400 {v}{v} scale=4 turn=90", f"v='{'AAAAAAA ' * 256}'")
    assert "".join(client.listing(text)).count("#") == 2 * 7 * 256 * 18 * 4 * 4

    # Each character has 9 black modules, and this is the longest barcode.
    bars = client.print_largest("BARS 0 0 2400 2400 {v}", "v=" + "A" * 146)
    assert [row.count("#") for row in client.listing(bars)] == [148 * 9] * 2400

    solid = client.print_largest("BOX 0 0 2400 2400 line=1200")
    with ThreadPoolExecutor(20) as pool:
        for rows in pool.map(lambda _: Client().listing(solid), range(20)):
            assert rows == ["#" * 2400] * 2400


def begin_largest_batch():
    client = Client()
    client.load(99, 9)
    client.ask("COUNTER n 0000")
    client.ask("TEMPLATE tag 99 9\nTEXT 0 0 99 9 {#n}\nEND")
    [batch] = client.ask("PRINT tag 10000")
    while "good=0" in client.ask(f"BATCH {batch}"):
        time.sleep(0.02)
    return batch


def check_serial_numbers(batch):
    client = Client()
    client.wait_until_idle()
    expected = [f"{n + 1} good position={n + 1} serial={n:04}" for n in range(10000)]
    assert client.listing(f"LABELS {batch}") == expected


printer = start_printer()
try:
    check_largest_labels()
    batch = begin_largest_batch()
    printer.kill()
    printer.wait()
    printer = start_printer()
    check_serial_numbers(batch)
    printer.terminate()
    assert printer.wait(timeout=20) == 0
finally:
    printer.kill()
