#!/usr/bin/env python3
"""Pastes README.md's examples into one printer, and waits for the paper only between them."""
import re
from pathlib import Path

from printer import running_printer

README = Path(__file__).resolve().parent.parent / "README.md"

examples = re.findall(r"^    > .*\n(?:    .*\n)*", README.read_text(), re.MULTILINE)
assert examples

with running_printer(speed=800) as client:
    for example in examples:
        lines = [line.removeprefix("    ") for line in example.splitlines()]
        replies = [line for line in lines if not line.startswith("> ")]
        client.send("\n".join(line[2:] for line in lines if line.startswith("> ")))
        found = client.read_lines(len(replies))
        assert found == replies, f"{lines[0]} and what follows gave {found}"
        client.wait_until_idle()
