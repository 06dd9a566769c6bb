#!/usr/bin/env python3
"""Starts the printer on data that it saved when it had only Code 39, and let any fields overlap.

old_data.zip has the template below as "old", a printed batch of it, and another that was accepted
with the head open. It can't be made again by today's printer.

    BARS 10 10 180 30 A
    TEXT 10 39 180 9 A
"""
import hashlib
import os
import shutil

from printer import Client, start_printer

# The SHA-256 of batch 1's label, as the old printer drew it.
OLD_LABEL = "bd601ee8243ba20d70096e35cf91f362ef106422e3677922f5fcc7b893d171f1"


def label_hash(client, batch):
    return hashlib.sha256("\n".join(client.listing(f"LABEL {batch} 1")).encode()).hexdigest()


shutil.unpack_archive(os.path.join(os.path.dirname(__file__), "old_data.zip"))
printer = start_printer()
try:
    client = Client()
    assert label_hash(client, 1) == OLD_LABEL
    assert client.listing("LABELS 2") == []
    client.ask("CLOSE")
    client.wait_until_idle()
    assert label_hash(client, 2) == OLD_LABEL

    assert client.listing("TEMPLATES") == ["old size=200x60 fields=2"]
    client.send("PRINT old 1")
    assert client.stream.readline() == "ERR fit field 1: its barcode's area overlaps field 2\n"
    client.send("REPRINT 1 1")
    assert client.stream.readline() == "ERR fit field 1: its barcode's area overlaps field 2\n"
    assert len(client.listing("BATCHES")) == 2
finally:
    printer.kill()
