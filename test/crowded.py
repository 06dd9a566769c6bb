#!/usr/bin/env python3
"""Checks that a crowd of costly requests doesn't keep anyone else from using the printer."""
import time

from printer import Client, most_bars, running_printer

# In seconds. A reply takes milliseconds, and serving the costliest crowd takes far longer.
PATIENCE = 5
CROWD = 60


# Each of these prepares one of the costliest requests, and returns it.


def fetch_bars(client):
    return client.print_largest(most_bars("{v}"), "v=" + "A" * 146)


def fetch_boxes(client):
    return client.print_largest(["BOX 0 0 2400 2400 line=1200"] * 100)


def fetch_text(client):
    return client.print_largest(["TEXT 0 0 2400 2400 {v} scale=4"] * 100, f"v='{'BBBBBBB ' * 500}'")


def print_text(client):
    client.ask("TEMPLATE wordy 2400 2399\n" + "TEXT 0 0 2400 2399 {v}{v}\n" * 100 + "END")
    return f"PRINT wordy 1 v='{'a ' * 1024}'"


def print_code128(client):
    fields = most_bars("{v}{#}" + "{%}" * 40 + " code=128")
    client.ask("\n".join(["TEMPLATE dense 2400 2400", *fields, "END"]))
    client.load(9, 1)
    return f"PRINT dense 10000 v={'7' * 379}"


def list_labels(client):
    client.load(9, 1)
    client.ask("TEMPLATE dot 9 1\nEND")
    [batch] = client.ask("PRINT dot 10000")
    client.wait_until_idle()
    return f"LABELS {batch}"


def list_templates(client):
    field = "TEXT 0 0 9 9 " + "{v}." * 1000 + "\n"
    for number in range(1000):
        client.ask(f"TEMPLATE t{number} 9 9\n{field * 4}END")
    return "TEMPLATES"


def check_newcomers(costly):
    # The listener learns from the first clients what a new one is likely to cost.
    first = Client()
    first.ask(costly)
    first.close()

    crowd = []
    for _ in range(CROWD):
        crowd.append(Client())
        crowd[-1].send(costly)

    # A change is confirmed at once, even if the client has already sent a costly request after it.
    Client(timeout=PATIENCE).ask(f"COUNTER early 1\n{costly}")

    for request in ["STATUS", "JAM", "OPEN", "CLOSE"] * 5:
        time.sleep(0.05)
        Client(timeout=PATIENCE).ask(request)


for prepare in [
    fetch_bars, fetch_boxes, fetch_text, print_text, print_code128, list_labels, list_templates,
]:
    print("a new client is answered during", prepare.__name__, flush=True)
    with running_printer() as client:
        client.load(2400, 2400)
        check_newcomers(prepare(client))
