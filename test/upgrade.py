#!/usr/bin/env python3
"""Starts the printer on data that earlier versions saved.

Each archive in earlier_data/ has a template, a printed batch of it, and another that was accepted
with the head open.

text_over_barcode.zip is from when there was only Code 39, and any fields could overlap. Its
template is "old":

    BARS 10 10 180 30 A
    TEXT 10 39 180 9 A

spaced_number.zip is from when a check digit could follow a spaced number. Its template is "spaced",
and its batches have n=12345, so they read "77 123457":

    TEXT 0 0 100 9 "77 {n}{%}"

every_field.zip has every kind of field. Its template is "m".
Batch 1 is `PRINT m 2 v=A7` on a roll of ten, and batch 2 is a reprint of its second label:

    BOX 0 0 301 100
    TEXT 5 5 290 9 "{v} {#}"
    BARS 5 20 290 20 {v}
    BARS 5 45 290 20 {v} code=128
    BARS 5 70 290 20 (10){v} code=gs1
"""
import hashlib
import os
import shutil

from printer import remove_data, running_printer

# The SHA-256 of batch 1's labels, as the old printers drew it.
OVERLAP_LABEL = "bd601ee8243ba20d70096e35cf91f362ef106422e3677922f5fcc7b893d171f1"
SPACED_LABEL = "bfc2dca6ddbaa1022e1396f2f20f3978d28fddbb421fbdf08378fb3fbe6adebd"
EVERY_FIELD_LABELS = [
    "6c20b439b193990d415a9f205d9ac86396180b67e197cae39a3cb413053797a0",
    "7772d10f54c1219c5cbd6cd3a7cf88415875b548d4ee99900231d7eaea8cc6a8",
]


def label_hash(client, batch, number=1):
    return hashlib.sha256("\n".join(client.good_rows(batch, number)).encode()).hexdigest()


def check_batches(client, label):
    assert label_hash(client, 1) == label
    assert client.listing("LABELS 2") == []
    client.ask("CLOSE")
    client.wait_until_idle()
    assert label_hash(client, 2) == label


def check_overlap(client):
    check_batches(client, OVERLAP_LABEL)
    assert client.listing("TEMPLATES") == ["old size=200x60 fields=2"]
    for request in ["PRINT old 1", "REPRINT 1 1"]:
        assert client.refusal(request) == "fit field 1: its barcode's area overlaps field 2"
    assert client.refusal("PRINT old 1 extra=1").startswith("fit ")  # That comes before its values.
    assert len(client.batches()) == 2


def check_spaced(client):
    check_batches(client, SPACED_LABEL)
    assert client.ask("REPRINT 1 1") == ["3"]
    client.wait_until_idle()
    assert label_hash(client, 3) == SPACED_LABEL
    assert client.refusal("PRINT spaced 1 n=12345").startswith("fit field 1: ")


def check_every_field(client):
    first, second = EVERY_FIELD_LABELS
    assert [label_hash(client, 1, 1), label_hash(client, 1, 2)] == [first, second]
    client.ask("CLOSE")
    assert client.ask("PRINT m 1 v=A7") == ["3"]
    client.wait_until_idle()
    assert [label_hash(client, 2), label_hash(client, 3)] == [second, first]
    assert client.reply("STATUS") == "OK idle stock=301x100 left=6 queued=0"


for archive, check in [
    ("text_over_barcode.zip", check_overlap),
    ("spaced_number.zip", check_spaced),
    ("every_field.zip", check_every_field),
]:
    remove_data()
    shutil.unpack_archive(os.path.join(os.path.dirname(__file__), "earlier_data", archive))
    with running_printer(keeps_data=True) as client:
        check(client)
