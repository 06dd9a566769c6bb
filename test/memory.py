#!/usr/bin/env python3
"""Checks that ended batches make room for new ones when memory is short, and only then."""
import shutil
from contextlib import contextmanager

from printer import Client, start_printer, wait_until

ITEMS = "".join(f'TEXT 0 {10 * k} 800 9 "Item {{i{k}}} qty {{q{k}}} of {{#}}"\n' for k in range(100))
PRINT_ITEMS = "PRINT items 1 " + " ".join(f"i{k}=SKU{k} q{k}={k}" for k in range(100))


@contextmanager
def running(memory, is_new=True):
    if is_new:
        shutil.rmtree("data", ignore_errors=True)
    printer = start_printer(memory)
    try:
        client = Client()
        if is_new:
            for request in ["OPEN", "LOAD 812 1218 2000", "CLOSE", f"TEMPLATE items 812 1218\n{ITEMS}END"]:
                client.ask(request)
        yield client
    finally:
        printer.kill()
        printer.wait()


def wait_for_paper(client):
    wait_until(lambda: client.ask("STATUS")[0] != "printing")
    assert client.ask("STATUS")[0] == "idle"


def kept_batches(client):
    return [int(line.split()[0]) for line in client.listing("BATCHES")]


def print_items(client, numbers):
    for number in numbers:
        assert client.ask(PRINT_ITEMS) == [str(number)]
        wait_for_paper(client)
        assert client.ask(f"LABEL {number} 1")[2] == "good"
        assert "#" in client.stream.read(1218 * 813)


def check_ticket():
    with running("64M") as client:
        print_items(client, range(1, 1501))
        kept = kept_batches(client)
        assert kept == list(range(kept[0], 1501)) and len(kept) > 500, kept
        assert "left=500" in client.ask("STATUS")
    with running("64M", is_new=False) as client:
        print_items(client, [1501])

    with running(None) as client:
        print_items(client, range(1, 1501))
        assert kept_batches(client) == list(range(501, 1501))


check_ticket()
