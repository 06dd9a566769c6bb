#!/usr/bin/env python3
"""Fills the printer with as many templates and counters as it can have."""
from printer import running_printer


def empty_template(name):
    return f"TEMPLATE {name} 9 9\nEND"


with running_printer() as client:
    for number in range(1, 1001):
        client.ask(empty_template(f"t{number}"))
    assert client.refusal(empty_template("u")).startswith("full ")
    client.ask(empty_template("t1"))
    client.ask("DELETE t2")
    client.ask(empty_template("u"))

    for number in range(1, 10001):
        client.ask(f"COUNTER c{number} 1")
    assert client.refusal("COUNTER d 1").startswith("full ")
    assert client.refusal("COUNTER c1 1").startswith("exists ")
