#!/usr/bin/env python3
"""Checks that ended batches make room for new ones when memory is short, and only then."""
import itertools
import random
import shutil
from contextlib import contextmanager

from printer import Client, start_printer, wait_until

ITEMS = "".join(f'TEXT 0 {10 * k} 800 9 "Item {{i{k}}} qty {{q{k}}} of {{#}}"\n' for k in range(100))
PRINT_ITEMS = "PRINT items 1 " + " ".join(f"i{k}=SKU{k} q{k}={k}" for k in range(100))


@contextmanager
def running(memory, is_new=True):
    if is_new:
        shutil.rmtree("data", ignore_errors=True)
    printer = start_printer(memory)
    try:
        client = Client()
        if is_new:
            for request in ["OPEN", "LOAD 812 1218 2000", "CLOSE", f"TEMPLATE items 812 1218\n{ITEMS}END"]:
                client.ask(request)
        yield client
    finally:
        printer.kill()
        printer.wait()


def wait_for_paper(client):
    wait_until(lambda: client.ask("STATUS")[0] != "printing")
    assert client.ask("STATUS")[0] == "idle"


def kept_batches(client):
    return [int(line.split()[0]) for line in client.listing("BATCHES")]


def print_items(client, numbers):
    for number in numbers:
        assert client.ask(PRINT_ITEMS) == [str(number)]
        wait_for_paper(client)
        assert client.ask(f"LABEL {number} 1")[2] == "good"
        assert "#" in client.stream.read(1218 * 813)


def print_quickly(client, count):
    for _ in range(count // 20):
        for _ in range(20):
            client.ask(PRINT_ITEMS)
        wait_for_paper(client)


def check_ticket():
    with running("64M") as client:
        print_items(client, range(1, 1501))
        kept = kept_batches(client)
        assert kept == list(range(kept[0], 1501)) and len(kept) > 500, kept
        assert "left=500" in client.ask("STATUS")
    with running("64M", is_new=False) as client:
        print_items(client, [1501])

    with running(None) as client:
        print_quickly(client, 1500)
        assert kept_batches(client) == list(range(501, 1501))


def check_any_history(memory, seed):
    """Prints runs of batches of very different sizes, while templates and counters are added."""
    print("drawn history", seed, "in", memory, flush=True)
    rng = random.Random(seed)
    with running(memory) as client:
        client.load(99, 9)
        client.ask("COUNTER n 0000000")
        serial = 0
        runs = [(0, 0, 300, 1), (0, 0, 1, 3000), (10, 99, 100, 1), (1300, 3, 40, 2)] * 3
        rng.shuffle(runs)
        for run, (pieces, fields, count, quantity) in enumerate(runs):
            blanks = f"TEXT 0 0 9 9 {'{v}' * pieces}\n" * fields
            client.ask(f"TEMPLATE t{run} 99 9\nTEXT 0 0 99 9 {{#n}}{{v}}\n{blanks}END")
            client.ask(f"COUNTER c{run} 1")
            for _ in range(count):
                [batch] = client.ask(f"PRINT t{run} {quantity} v=")
                if rng.random() < 0.2:
                    wait_for_paper(client)
            wait_for_paper(client)

            serial += count * quantity
            last = f"{quantity} good position={quantity} serial={serial - 1:07}"
            assert client.listing(f"LABELS {batch}")[-1] == last
            kept = kept_batches(client)
            assert kept == list(range(kept[0], int(batch) + 1)), kept


def check_least_memory():
    with running("16M") as client:
        print_items(client, range(1, 251))


def check_full_start():
    """Starts with more than it would have kept, as an earlier version may have left it."""
    with running(None) as client:
        print_quickly(client, 820)
        client.ask("OPEN")
        client.ask(PRINT_ITEMS)
    with running("64M", is_new=False) as client:
        client.ask("CLOSE")
        wait_for_paper(client)
        print_items(client, [822])
        assert len(kept_batches(client)) > 500


def repeat_until_full(client, request):
    """Returns how many were accepted. The request is given a number in place of "@"."""
    for number in itertools.count():
        client.send(request.replace("@", str(number)))
        reply = client.stream.readline()
        if not reply.startswith("OK"):
            assert reply.startswith("ERR down"), reply
            return number


def check_full_queue():
    """Waiting batches and templates take all the memory that there is, and no batch has ended."""
    with running("32M") as client:
        client.ask("COUNTER n 00000")
        blanks = f"TEXT 0 0 9 9 {'{v}' * 45}\n" * 99
        client.ask(f"TEMPLATE t 99 9\nTEXT 0 0 99 9 {{#n}}\n{blanks}END")
        client.ask("PRINT t 10000 v=")
        labels = 10000 + repeat_until_full(client, "PRINT t 1 v=")
        repeat_until_full(client, f"TEMPLATE small@ 812 1218\n{ITEMS}END")

        client.load(99, 9)
        wait_for_paper(client)
        assert client.listing("COUNTERS")[0].startswith(f"n next={labels} ")


check_ticket()
check_any_history("32M", 1)
check_any_history("48M", 2)
check_least_memory()
check_full_start()
check_full_queue()
