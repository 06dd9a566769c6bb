#!/usr/bin/env python3
"""Checks that fetches that come together, with little memory, lose nothing of their jobs."""
import random
import socket
import time
from concurrent.futures import ThreadPoolExecutor

from printer import connect, running_printer, wait_until


def read_job(sender, size, pause):
    """Reads the replies to a LABEL and a COUNTER, and returns whether the label came."""
    with sender, sender.makefile("rb") as replies:
        heading = replies.readline()
        has_label = heading.startswith(b"OK ")
        assert has_label or heading.startswith(b"ERR full "), heading
        left = size * (size + 1) if has_label else 0
        while left > 0:
            part = replies.read(min(left, 240_100))
            assert part and not part.strip(b"#.\n"), "the label was cut short"
            left -= len(part)
            time.sleep(pause)
        assert replies.readline() == b"OK\n"
        return has_label


def check_slow_and_closed_jobs():
    """With 256 MB, 60 slow readers all get the largest label, and 50 closed jobs all go on."""
    with running_printer(memory="256M") as client, ThreadPoolExecutor(60) as pool:
        client.load(2400, 2400)
        fetch = client.print_largest(["BOX 0 0 2400 2400"])
        senders = [connect(f"{fetch}\nCOUNTER j{n} 1\n") for n in range(60)]
        assert all(list(pool.map(lambda sender: read_job(sender, 2400, 0.04), senders)))
        assert len(client.listing("COUNTERS")) == 60

        for n in range(60, 110):
            connect(f"{fetch}\nCOUNTER j{n} 1\n").close()
        wait_until(lambda: len(client.listing("COUNTERS")) == 110)


def run_job(sender, size, kind):
    if kind == "half-closed":
        sender.shutdown(socket.SHUT_WR)
    if kind in ["fast", "half-closed"]:
        read_job(sender, size, 0)
    elif kind == "slow":
        read_job(sender, size, 0.01)
    else:
        time.sleep(0.2 if kind == "gives up" else 0)
        sender.close()


def check_crowd(memory, size, fields, count):
    print("a crowd of", count, "fetches", size, "dots a side in", memory, flush=True)
    kinds = random.Random(count).choices(["fast", "slow", "half-closed", "closed", "gives up"], k=count)
    with running_printer(memory=memory) as client, ThreadPoolExecutor(count) as pool:
        client.load(size, size)
        client.ask("\n".join([f"TEMPLATE t {size} {size}", *fields, "END"]))
        client.ask("PRINT t 1" + (f" v='{'a ' * 2000}'" if "{v}" in fields[0] else ""))
        client.wait_until_idle()
        senders = [connect(f"LABEL 1 1\nCOUNTER j{n} 1\n") for n in range(count)]
        jobs = [pool.submit(run_job, sender, size, kind) for sender, kind in zip(senders, kinds)]

        # Someone who fetches nothing is never refused.
        while not all(job.done() for job in jobs):
            client.ask(f"TEMPLATE u {size} {size}\nEND")
            client.ask("DELETE u")
            time.sleep(0.01)
        for job in jobs:
            job.result()
        wait_until(lambda: len(client.listing("COUNTERS")) == count)

        # With the least memory that a printer can have, even one of the largest labels may not fit.
        has_label = read_job(connect("LABEL 1 1\nCOUNTER last 1\n"), size, 0)
        assert has_label or memory == "16M"


def check_refusals():
    """A fetch is refused if others won't read theirs, or if templates have taken the memory."""
    with running_printer(memory="24M") as client:
        client.load(2400, 2400)
        fetch = client.print_largest(["BOX 0 0 2400 2400"])
        with connect(f"{fetch}\n" * 5) as stuck:
            stuck.recv(1)
            assert not read_job(connect(f"{fetch}\nCOUNTER a 1\n"), 2400, 0)
        assert read_job(connect(f"{fetch}\nCOUNTER b 1\n"), 2400, 0)

    with running_printer(memory="16M") as client:
        client.load(2400, 2400)
        fetch = client.print_largest(["BOX 0 0 2400 2400"])
        fields = "TEXT 0 0 9 9 {a}.{b}.{c}.\n" * 100
        for number in range(80):
            client.ask(f"TEMPLATE t{number} 9 9\n{fields}END")
        assert not read_job(connect(f"{fetch}\nCOUNTER c 1\n"), 2400, 0)


check_slow_and_closed_jobs()
check_refusals()
check_crowd("16M", 2400, ["BOX 0 0 2400 2400"], 20)
check_crowd("64M", 2400, ["BOX 0 0 2400 2400"], 30)
check_crowd("32M", 1000, ["BOX 0 0 1000 1000"], 150)
check_crowd("32M", 500, ["TEXT 0 0 500 500 {v}"] * 100, 100)
check_crowd("1G", 2400, ["BOX 0 0 2400 2400"], 200)
