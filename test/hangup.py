#!/usr/bin/env python3
"""Sends jobs and hangs up without reading. Only real TCP answers the replies with a reset."""
import random
import time

from printer import LARGEST_JOB, connect, hang_up, running_printer

FIELDS = 'TEXT 10 10 790 100 "{to}"\nBARS 10 120 790 60 "{#c}"'
LONGEST_LINE = 4096

# None of these adds a batch, or stops the job.
FILLERS = [
    "\n",
    "STATUS\n",
    "BATCHES\r\n",
    "LABEL 1 1\n",
    "LABEL 1 2\n",
    "PRINT nope 1\n",
    "PRINT ship\n",
    "OPEN\n",
    "TEMPLATE spare 50 50\nPRINT ship 1 to=X\nEND\n",
    f"TEMPLATE ship 50 50\nPRINT ship 1 to=X\nEND\nPRINT ship 1 to=X\nTEMPLATE ship 812 200\n{FIELDS}\nEND\n",
    "DELETE ship\nTEMPLATE ship 812 200\n" + FIELDS.ljust(2000) + "\nEND\n",
]

# No part of these may run.
ENDINGS = [
    "",
    "PRINT ship 25 to=X",
    "PRINT ship 25 to=X\r",
    "TEMPLATE ship 50 50\nBOX 0 0 5 5\n",
    "TEMPLATE ship 50 50\nBOX 0 0 5 5\nEND",
    "FOO\nPRINT ship 1 to=X\n",
    "PRINT ship 1 to=X".ljust(LONGEST_LINE + 1) + "\nPRINT ship 1 to=X\n",
    "TEMPLATE ship 50 50\n" + "BOX 0 0 5 5\n" * 101 + "END\nPRINT ship 1 to=X\n",
]


def batches_after(client, last):
    return [batch for batch in client.batches() if batch.number > last]


def check_job(client, job, quantities, resets=False):
    """Checks that the job adds batches of just these quantities, and leaves the template alone."""
    last = max((batch.number for batch in client.batches()), default=0)
    hang_up(connect(job), resets)

    deadline = time.monotonic() + 20
    while len(batches_after(client, last)) < len(quantities) and time.monotonic() < deadline:
        time.sleep(0.02)
    time.sleep(0.1)  # for any request that shouldn't run

    added = batches_after(client, last)
    found = [batch.quantity for batch in added]
    assert found == quantities, f"expected {len(quantities)} batches, and got {len(found)}: {found}"
    assert client.listing("TEMPLATES") == ["ship size=812x200 fields=2"]
    return [batch.number for batch in added]


def check_plain_jobs(client):
    job = f'PRINT ship 1 to="{"Dock Road " * 20}"\n' * 90
    endings = ["PRINT ship 25 to=X", "TEMPLATE ship 50 50\nBOX 0 0 5 5\n", "FOO\nPRINT ship 1 to=X\n"]
    for ending in ["", *endings]:
        batches = check_job(client, job + ending, [1] * 90)
        client.load(812, 200)
        client.wait_until_idle()
        for batch in batches:
            assert client.listing(f"LABELS {batch}") == [f"1 good position=1 serial={batch:0>4}"]
        client.ask("RUNOUT")


def draw_job(rng, size):
    """Returns whole requests of every kind, in just this many bytes, and their batches' quantities."""
    job, quantities = "", []
    while len(quantities) < 100:
        quantity = len(quantities) + 1
        [width] = rng.choices([0, rng.randrange(500), LONGEST_LINE], weights=[8, 8, 1])
        part = "".join(rng.choices(FILLERS, k=rng.randrange(3)))
        part += f"PRINT ship {quantity} to=X".ljust(width) + rng.choice(["\n", "\r\n"])
        if len(job + part) > size:
            break
        job += part
        quantities.append(quantity)
    return job.rjust(size, "\n"), quantities


def check_drawn_jobs(client):
    for seed, ending in enumerate(ENDINGS * 4):
        print("drawn job", seed, flush=True)
        rng = random.Random(seed)
        room = LARGEST_JOB - len(ending)
        job, quantities = draw_job(rng, rng.choice([room, rng.randrange(room)]))
        for batch in check_job(client, job + ending, quantities, resets=rng.choice([False, True])):
            client.ask(f"CANCEL {batch}")


with running_printer() as client:
    client.ask("COUNTER c 0001")
    client.ask(f"TEMPLATE ship 812 200\n{FIELDS}\nEND")
    check_plain_jobs(client)
    check_drawn_jobs(client)
