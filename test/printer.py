"""Starts the built printer and talks to it, for the scripts in this folder.

The test runner sets PROGRAM and PORT, and starts each script in an empty folder.
"""
import os
import shutil
import socket
import struct
import subprocess
import time
from collections import namedtuple
from contextlib import contextmanager

PROGRAM = os.environ["PROGRAM"]
PORT = int(os.environ["PORT"])

# In bytes. This is the most that README.md lets a sender write and then close without reading.
LARGEST_JOB = 32 * 1024

Batch = namedtuple("Batch", "number stage quantity")


@contextmanager
def running_printer(keeps_data=False, memory=None, speed=1_000_000, shuts_down=False, **options):
    """Starts the printer, and yields a client of it.

    It's a new printer unless it `keeps_data`, and it's killed afterward unless it `shuts_down`.
    `memory` is a limit such as "64M", and the other options are Popen's.
    """
    if not keeps_data:
        remove_data()
    if memory:
        options["env"] = {**os.environ, "STET_MEMORY": memory}
    command = [PROGRAM, "--listen", f"127.0.0.1:{PORT}", "--speed", str(speed)]
    process = subprocess.Popen(command, stdout=subprocess.PIPE, **options)
    try:
        assert process.stdout.readline().startswith(b"listening on")
        yield Client()
        if shuts_down:
            process.terminate()
            assert process.wait(timeout=20) == 0
    finally:
        process.kill()
        process.wait()


def remove_data():
    shutil.rmtree("data", ignore_errors=True)


def connect(job=""):
    """Opens a connection, and writes a job on it in one go."""
    sender = socket.create_connection(("127.0.0.1", PORT))
    sender.sendall(job.encode())
    return sender


def hang_up(sender, resets):
    """Closes a connection without reading, and with a reset if that's asked for."""
    sender.setsockopt(socket.SOL_SOCKET, socket.SO_LINGER, struct.pack("ii", resets, 0))
    sender.close()


def wait_until(condition):
    deadline = time.monotonic() + 60
    while not condition():
        assert time.monotonic() < deadline, "it didn't happen in a minute"
        time.sleep(0.001)


def most_bars(settings):
    """Returns as many barcodes as a template can have, which cover the largest label."""
    return [f"BARS 0 {y} 2400 24 {settings}" for y in range(0, 2400, 24)]


class Client:
    def __init__(self, timeout=120):
        self._stream = socket.create_connection(("127.0.0.1", PORT), timeout).makefile("rw")

    def close(self):
        self._stream.close()

    def send(self, request):
        self._stream.write(request + "\n")
        self._stream.flush()

    def read_lines(self, count):
        return [self._stream.readline().rstrip("\n") for _ in range(count)]

    def reply(self, request):
        """Returns the first line of the reply, whatever it is."""
        self.send(request)
        return self.read_lines(1)[0]

    def ask(self, request):
        """Expects OK, and returns the words that follow it."""
        reply = self.reply(request)
        assert reply.startswith("OK"), f"{request[:40]} got {reply}"
        return reply.split()[1:]

    def refusal(self, request):
        """Expects ERR, and returns the reason and the detail that follow it."""
        reply = self.reply(request)
        assert reply.startswith("ERR "), f"{request[:40]} got {reply}"
        return reply.removeprefix("ERR ")

    def listing(self, request):
        return self.read_lines(int(self.ask(request)[0]))

    def good_rows(self, batch, number=1):
        _, size, outcome, *_ = self.ask(f"LABEL {batch} {number}")
        assert outcome == "good", f"label {number} of batch {batch} is {outcome}"
        width, height = map(int, size.removeprefix("size=").split("x"))
        return self._stream.read(height * (width + 1)).splitlines()

    def batches(self):
        return [
            Batch(int(number), stage, int(quantity.removeprefix("quantity=")))
            for number, stage, _, quantity, *_ in map(str.split, self.listing("BATCHES"))
        ]

    def load(self, width, height, labels=1_000_000):
        for request in ["OPEN", f"LOAD {width} {height} {labels}", "CLOSE"]:
            self.ask(request)

    def wait_until_idle(self):
        wait_until(lambda: self.ask("STATUS")[0] != "printing")
        status = self.ask("STATUS")
        assert status[0] == "idle", status

    def print_largest(self, fields, values=""):
        """Prints the largest label, and returns the request that fetches it."""
        self.ask("\n".join(["TEMPLATE largest 2400 2400", *fields, "END"]))
        [batch] = self.ask(f"PRINT largest 1 {values}")
        self.wait_until_idle()
        return f"LABEL {batch} 1"
