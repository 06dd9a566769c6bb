#!/usr/bin/env python3
"""Sends jobs and hangs up without reading. Only real TCP answers the replies with a reset."""
import socket
import time

from printer import PORT, Client, start_printer

FIELDS = 'TEXT 10 10 790 100 "{to}"\nBARS 10 120 790 60 "{#c}"'


def batches_after(client, last):
    batches = [line.split() for line in client.listing("BATCHES")]
    return [words for words in batches if int(words[0]) > last]


def check_job(client, job, quantities):
    """Checks that the job adds batches of just these quantities, and leaves the template alone."""
    last = max((int(words[0]) for words in batches_after(client, 0)), default=0)
    with socket.create_connection(("127.0.0.1", PORT)) as sender:
        sender.sendall(job.encode())

    deadline = time.monotonic() + 20
    while len(batches_after(client, last)) < len(quantities) and time.monotonic() < deadline:
        time.sleep(0.02)
    time.sleep(0.1)  # for any request that shouldn't run

    added = batches_after(client, last)
    found = [int(words[3].removeprefix("quantity=")) for words in added]
    assert found == quantities, f"expected {len(quantities)} batches, and got {len(found)}: {found}"
    assert client.listing("TEMPLATES") == ["ship size=812x200 fields=2"]
    return [words[0] for words in added]


def check_plain_jobs(client):
    job = f'PRINT ship 1 to="{"Dock Road " * 20}"\n' * 90
    endings = ["PRINT ship 25 to=X", "TEMPLATE ship 50 50\nBOX 0 0 5 5\n", "FOO\nPRINT ship 1 to=X\n"]
    for ending in ["", *endings]:
        batches = check_job(client, job + ending, [1] * 90)
        client.load(812, 200)
        client.wait_until_idle()
        for batch in batches:
            assert client.listing(f"LABELS {batch}") == [f"1 good position=1 serial={batch:0>4}"]
        client.ask("RUNOUT")


printer = start_printer()
try:
    client = Client()
    client.ask("COUNTER c 0001")
    client.ask(f"TEMPLATE ship 812 200\n{FIELDS}\nEND")
    check_plain_jobs(client)
finally:
    printer.kill()
