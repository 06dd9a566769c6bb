#!/usr/bin/env python3
"""Reprints a label of the oldest of 1,000 batches, which is forgotten to make room."""
from printer import Client, start_printer

TAG = """TEMPLATE tag 100 40
TEXT 0 0 100 9 "{dock} {#} of 3"
BARS 0 10 100 30 "{dock}-{#}" code=128
END"""

printer = start_printer()
try:
    client = Client()
    client.load(100, 40)
    client.ask(TAG)
    for _ in range(10):
        for _ in range(100):
            client.ask("PRINT tag 1 dock=B7")
        client.wait_until_idle()

    original = client.listing("LABEL 1 1")
    client.ask("OPEN")
    assert client.ask("REPRINT 1 1") == ["1001"]
    client.send("BATCH 1")
    assert client.stream.readline() == "ERR missing there's no batch 1\n"

    printer.kill()
    printer.wait()
    printer = start_printer()
    client = Client()
    client.ask("CLOSE")
    client.wait_until_idle()
    assert client.listing("LABEL 1001 1") == original
finally:
    printer.kill()
