#!/usr/bin/env python3
"""Checks that ended batches make room for new ones when memory is short, and only then."""
import itertools
import random

from printer import running_printer

ITEMS = "".join(f'TEXT 0 {10 * k} 800 9 "Item {{i{k}}} qty {{q{k}}} of {{#}}"\n' for k in range(100))
PRINT_ITEMS = "PRINT items 1 " + " ".join(f"i{k}=SKU{k} q{k}={k}" for k in range(100))


def set_up_items(client):
    client.load(812, 1218, 2000)
    client.ask(f"TEMPLATE items 812 1218\n{ITEMS}END")


def kept_batches(client):
    return [batch.number for batch in client.batches()]


def print_items(client, numbers):
    for number in numbers:
        assert client.ask(PRINT_ITEMS) == [str(number)]
        client.wait_until_idle()
        assert "#" in "".join(client.good_rows(number))


def print_quickly(client, count):
    for _ in range(count // 20):
        for _ in range(20):
            client.ask(PRINT_ITEMS)
        client.wait_until_idle()


def check_long_run():
    """Of 1,500 large batches, 64 MB keeps over 500, and a printer with no limit keeps 1,000."""
    with running_printer(memory="64M") as client:
        set_up_items(client)
        print_items(client, range(1, 1501))
        kept = kept_batches(client)
        assert kept == list(range(kept[0], 1501)) and len(kept) > 500, kept
        assert "left=500" in client.ask("STATUS")
    with running_printer(keeps_data=True, memory="64M") as client:
        print_items(client, [1501])

    with running_printer() as client:
        set_up_items(client)
        print_quickly(client, 1500)
        assert kept_batches(client) == list(range(501, 1501))


def check_any_history(memory, seed):
    """Prints runs of batches of very different sizes, while templates and counters are added."""
    print("drawn history", seed, "in", memory, flush=True)
    rng = random.Random(seed)
    with running_printer(memory=memory) as client:
        set_up_items(client)
        client.load(99, 9)
        client.ask("COUNTER n 0000000")
        serial = 0
        runs = [(0, 0, 300, 1), (0, 0, 1, 3000), (10, 99, 100, 1), (1300, 3, 40, 2)] * 3
        rng.shuffle(runs)
        for run, (pieces, fields, count, quantity) in enumerate(runs):
            blanks = f"TEXT 0 0 9 9 {'{v}' * pieces}\n" * fields
            client.ask(f"TEMPLATE t{run} 99 9\nTEXT 0 0 99 9 {{#n}}{{v}}\n{blanks}END")
            client.ask(f"COUNTER c{run} 1")
            for _ in range(count):
                [batch] = client.ask(f"PRINT t{run} {quantity} v=")
                if rng.random() < 0.2:
                    client.wait_until_idle()
            client.wait_until_idle()

            serial += count * quantity
            last = f"{quantity} good position={quantity} serial={serial - 1:07}"
            assert client.listing(f"LABELS {batch}")[-1] == last
            kept = kept_batches(client)
            assert kept == list(range(kept[0], int(batch) + 1)), kept


def check_least_memory():
    with running_printer(memory="16M") as client:
        set_up_items(client)
        print_items(client, range(1, 251))


def check_full_start():
    """Starts with more than it would have kept, as an earlier version may have left it."""
    with running_printer() as client:
        set_up_items(client)
        print_quickly(client, 820)
        client.ask("OPEN")
        client.ask(PRINT_ITEMS)
    with running_printer(keeps_data=True, memory="64M") as client:
        client.ask("CLOSE")
        client.wait_until_idle()
        print_items(client, [822])
        assert len(kept_batches(client)) > 500


def repeat_until_full(client, request):
    """Returns how many were accepted. The request is given a number in place of "@"."""
    for number in itertools.count():
        reply = client.reply(request.replace("@", str(number)))
        if not reply.startswith("OK"):
            assert reply.startswith("ERR down"), reply
            return number


def check_full_queue():
    """Waiting batches and templates take all the memory that there is, and no batch has ended."""
    with running_printer(memory="32M") as client:
        set_up_items(client)
        client.ask("COUNTER n 00000")
        blanks = f"TEXT 0 0 9 9 {'{v}' * 45}\n" * 99
        client.ask(f"TEMPLATE t 99 9\nTEXT 0 0 99 9 {{#n}}\n{blanks}END")
        client.ask("PRINT t 10000 v=")
        labels = 10000 + repeat_until_full(client, "PRINT t 1 v=")
        repeat_until_full(client, f"TEMPLATE small@ 812 1218\n{ITEMS}END")

        client.load(99, 9)
        client.wait_until_idle()
        assert client.listing("COUNTERS")[0].startswith(f"n next={labels} ")


check_long_run()
check_any_history("32M", 1)
check_any_history("48M", 2)
check_least_memory()
check_full_start()
check_full_queue()
