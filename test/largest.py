#!/usr/bin/env python3
"""Runs the largest requests through the built printer, and kills it in the middle of a batch."""
import time
from concurrent.futures import ThreadPoolExecutor

from printer import Client, most_bars, running_printer


def check_largest_labels(client):
    client.load(2400, 2400)

    # An "A" has 18 dots, and this is the longest text.
    fields = ["TEXT 0 0 2400 2400 {v}{v} scale=4 turn=90"] * 100
    text = client.print_largest(fields, f"v='{'AAAAAAA ' * 256}'")
    assert "".join(client.listing(text)).count("#") == 2 * 7 * 256 * 18 * 4 * 4

    # Each character has 9 black modules, and this is the longest barcode.
    bars = client.print_largest(most_bars("{v}"), "v=" + "A" * 146)
    assert [row.count("#") for row in client.listing(bars)] == [148 * 9] * 2400

    # This is the longest Code 128. Each of its 215 symbols has three bars, and the stop has four.
    bars = client.print_largest(most_bars("{v}{%} code=128"), "v=" + "7" * 425)
    assert [row.count("#.") for row in client.listing(bars)] == [215 * 3 + 4] * 2400

    # These 48 characters take 51 symbols.
    fields = most_bars("(400){a}(10){b} code=gs1 scale=4")
    bars = client.print_largest(fields, f"a={'A' * 22} b={'B' * 20}")
    assert [row.count("#.") for row in client.listing(bars)] == [51 * 3 + 4] * 2400

    # This reprint copies the most fields, and the longest text.
    [reprint] = client.ask(text.replace("LABEL", "REPRINT"))
    client.wait_until_idle()
    assert client.listing(f"LABEL {reprint} 1") == client.listing(text)

    solid = client.print_largest(["BOX 0 0 2400 2400 line=1200"] * 100)
    with ThreadPoolExecutor(20) as pool:
        for rows in pool.map(lambda _: Client().listing(solid), range(20)):
            assert rows == ["#" * 2400] * 2400


def begin_largest_batch(client):
    client.load(99, 9)
    client.ask("COUNTER n 0000")
    client.ask("TEMPLATE tag 99 9\nTEXT 0 0 99 9 {#n}\nEND")
    [batch] = client.ask("PRINT tag 10000")
    while "good=0" in client.ask(f"BATCH {batch}"):
        time.sleep(0.02)
    return batch


def check_serial_numbers(client, batch):
    client.wait_until_idle()
    expected = [f"{n + 1} good position={n + 1} serial={n:04}" for n in range(10000)]
    assert client.listing(f"LABELS {batch}") == expected


with running_printer() as client:
    check_largest_labels(client)
    batch = begin_largest_batch(client)
with running_printer(keeps_data=True, shuts_down=True) as client:
    check_serial_numbers(client, batch)
