#!/usr/bin/env python3
"""Starts the printer on data that earlier versions saved, and that can't be made again today.

Each archive in earlier_data/ has a template, a printed batch of it, and another that was accepted
with the head open.

text_over_barcode.zip is from when there was only Code 39, and any fields could overlap. Its
template is "old":

    BARS 10 10 180 30 A
    TEXT 10 39 180 9 A

spaced_number.zip is from when a check digit could follow a spaced number. Its template is "spaced",
and its batches have n=12345, so they read "77 123457":

    TEXT 0 0 100 9 "77 {n}{%}"
"""
import hashlib
import os
import shutil

from printer import remove_data, running_printer

# The SHA-256 of batch 1's label, as the old printers drew it.
OVERLAP_LABEL = "bd601ee8243ba20d70096e35cf91f362ef106422e3677922f5fcc7b893d171f1"
SPACED_LABEL = "bfc2dca6ddbaa1022e1396f2f20f3978d28fddbb421fbdf08378fb3fbe6adebd"


def label_hash(client, batch):
    return hashlib.sha256("\n".join(client.good_rows(batch)).encode()).hexdigest()


def check_batches(client, label):
    assert label_hash(client, 1) == label
    assert client.listing("LABELS 2") == []
    client.ask("CLOSE")
    client.wait_until_idle()
    assert label_hash(client, 2) == label


def check_overlap(client):
    check_batches(client, OVERLAP_LABEL)
    assert client.listing("TEMPLATES") == ["old size=200x60 fields=2"]
    for request in ["PRINT old 1", "REPRINT 1 1"]:
        assert client.refusal(request) == "fit field 1: its barcode's area overlaps field 2"
    assert len(client.batches()) == 2


def check_spaced(client):
    check_batches(client, SPACED_LABEL)
    assert client.ask("REPRINT 1 1") == ["3"]
    client.wait_until_idle()
    assert label_hash(client, 3) == SPACED_LABEL
    assert client.refusal("PRINT spaced 1 n=12345").startswith("fit field 1: ")


for archive, check in [
    ("text_over_barcode.zip", check_overlap),
    ("spaced_number.zip", check_spaced),
]:
    remove_data()
    shutil.unpack_archive(os.path.join(os.path.dirname(__file__), "earlier_data", archive))
    with running_printer(keeps_data=True) as client:
        check(client)
