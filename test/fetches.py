#!/usr/bin/env python3
"""Checks that fetches that come together, with little memory, lose nothing of their jobs."""
import time
from concurrent.futures import ThreadPoolExecutor

from printer import connect, new_printer, wait_until


def read_job(sender, size, pause):
    """Reads the replies to a LABEL and a COUNTER, and returns whether the label came."""
    with sender, sender.makefile("rb") as replies:
        heading = replies.readline()
        has_label = heading.startswith(b"OK ")
        assert has_label or heading.startswith(b"ERR full "), heading
        left = size * (size + 1) if has_label else 0
        while left > 0:
            part = replies.read(min(left, 240_100))
            assert part and not part.strip(b"#.\n"), "the label was cut short"
            left -= len(part)
            time.sleep(pause)
        assert replies.readline() == b"OK\n"
        return has_label


def check_ticket():
    with new_printer(2400, 2400, memory="256M") as client, ThreadPoolExecutor(60) as pool:
        fetch = client.print_largest(["BOX 0 0 2400 2400"])
        senders = [connect(f"{fetch}\nCOUNTER j{n} 1\n") for n in range(60)]
        assert all(list(pool.map(lambda sender: read_job(sender, 2400, 0.04), senders)))
        assert len(client.listing("COUNTERS")) == 60

        for n in range(60, 110):
            connect(f"{fetch}\nCOUNTER j{n} 1\n").close()
        wait_until(lambda: len(client.listing("COUNTERS")) == 110)


check_ticket()
