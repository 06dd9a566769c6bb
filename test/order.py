#!/usr/bin/env python3
"""Checks that closed jobs run in order over real TCP, and that other clients hold up nobody."""
import random
import resource
import socket
import threading
import time
from contextlib import suppress

from printer import LARGEST_JOB, Client, connect, hang_up, running_printer, wait_until

# None of these adds a batch. Batch 1's listing is more than a socket takes at once.
FILLERS = ["\n", "CLOSE\n", "STATUS\n", "LABELS 1\n", "PRINT t\n", "TEMPLATE u 9 9\nEND\n"]


def template(text):
    return f"TEMPLATE t 100 9\nTEXT 0 0 100 9 {text}\nEND\n"


def print_many(client):
    client.ask(template("A").strip())
    assert client.ask("PRINT t 10000") == ["1"]
    client.wait_until_idle()


def check_templates(client):
    looks = {}
    for text in ["FRAGILE", "HEAVY"]:
        client.ask(template(text).strip())
        [batch] = client.ask("PRINT t 1")
        client.wait_until_idle()
        looks[text] = client.listing(f"LABEL {batch} 1")

    last = len(looks)
    for count in [1] * 20 + [20] * 5:
        for text in looks:
            connect(template(text) + "PRINT t 1\n" * count).close()
        wait_until(lambda: len(client.batches()) == last + 2 * count)
        client.wait_until_idle()
        for text in ["FRAGILE"] * count + ["HEAVY"] * count:
            last += 1
            assert client.listing(f"LABEL {last} 1") == looks[text], f"batch {last} isn't {text}"


def check_drawn_jobs(client):
    print_many(client)
    client.ask("RUNOUT")
    for seed in range(20):
        rng = random.Random(seed)
        for first in range(1, 11, 2):
            fillers = "".join(rng.choices(FILLERS, k=rng.choice([0, 5, 50])))
            job = f"PRINT t {first}\n{fillers}PRINT t {first + 1}\n"
            sender = connect()
            if rng.random() < 0.5:  # The connection has been used before.
                sender.sendall(b"LABEL 1 1\n")
                with sender.makefile() as replies:
                    for _ in range(10):
                        replies.readline()
            sender.sendall(job.rjust(rng.choice([0, LARGEST_JOB]), "\n").encode())
            time.sleep(rng.choice([0, 0, 0.01]))
            hang_up(sender, resets=rng.choice([False, True]))

        Client().ask("CLOSE")  # This change comes after all of them.
        queued = [batch for batch in client.batches() if batch.stage == "queued"]
        found = [batch.quantity for batch in queued]
        assert found == list(range(1, 11)), f"seed {seed} gave {found}"
        for batch in queued:
            client.ask(f"CANCEL {batch.number}")


def check_burst(client):
    """Sends far more jobs than the printer has connections for."""
    for number in range(3000):
        connect(f"{template('A')}COUNTER c{number} 1\n").close()
    Client().ask("CLOSE")
    assert len(client.listing("COUNTERS")) == 3000


def flood(sender):
    with suppress(OSError):
        while True:
            sender.sendall(b"CLOSE\n" * 1000)


def check_bystanders(client):
    print_many(client)
    client.load(2400, 2400)
    fetch = client.print_largest(["BOX 0 0 2400 2400"])
    staying = [connect(), connect("TEMPLATE u 100 9\n"), connect("OPE"), connect()]
    threading.Thread(target=flood, args=[staying[-1]], daemon=True).start()
    for request in [fetch, "LABELS 1"]:
        staying.append(connect(f"{request}\n" * 50 + "COUNTER late 1\n"))
        staying[-1].shutdown(socket.SHUT_WR)

    for number in range(10):
        newcomer = Client(timeout=1)
        for request in [f"COUNTER c{number} 1", "OPEN", "STATUS"]:
            newcomer.ask(request)
        time.sleep(0.05)


def limit_files():
    resource.setrlimit(resource.RLIMIT_NOFILE, (256, 256))


for check in [check_templates, check_drawn_jobs, check_burst, check_bystanders]:
    print(check.__name__, flush=True)
    with running_printer(preexec_fn=limit_files) as client:
        client.load(100, 9)
        check(client)
