#!/usr/bin/env python3
"""Checks that a crowd of costly requests doesn't keep anyone else from using the printer."""
import time

from printer import Client, start_printer

# A reply takes milliseconds, and serving the whole crowd takes many times this long.
PATIENCE = 5
CROWD = 60


def check_newcomer():
    client = Client()
    client.load(2400, 2400)
    bars = client.print_largest("BARS 0 0 2400 2400 {v}", "v=" + "A" * 146)

    # The listener learns from the first fetch that new clients are costly.
    Client().listing(bars)
    crowd = []
    for _ in range(CROWD):
        crowd.append(Client())
        crowd[-1].send(bars)

    for _ in range(20):
        time.sleep(0.05)
        Client(timeout=PATIENCE).ask("OPEN")


printer = start_printer()
try:
    check_newcomer()
finally:
    printer.kill()
