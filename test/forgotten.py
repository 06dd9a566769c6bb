#!/usr/bin/env python3
"""Reprints a label of the oldest of 1,000 batches, which is forgotten to make room."""
from printer import running_printer

TAG = """TEMPLATE tag 100 40
TEXT 0 0 100 9 "{dock} {#} of 3"
BARS 0 10 100 30 "{dock}-{#}" code=128
END"""

with running_printer() as client:
    client.load(100, 40)
    client.ask(TAG)
    for _ in range(10):
        for _ in range(100):
            client.ask("PRINT tag 1 dock=B7")
        client.wait_until_idle()

    original = client.good_rows(1)
    client.ask("OPEN")
    assert client.ask("REPRINT 1 1") == ["1001"]
    assert client.refusal("BATCH 1") == "missing there's no batch 1"

with running_printer(keeps_data=True) as client:
    client.ask("CLOSE")
    client.wait_until_idle()
    assert client.good_rows(1001) == original
