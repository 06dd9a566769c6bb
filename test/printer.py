"""Starts the built printer and talks to it, for the scripts in this folder.

The test runner sets PROGRAM and PORT, and starts each script in an empty folder.
"""
import os
import socket
import subprocess
import tempfile
import time
from contextlib import contextmanager

PORT = int(os.environ["PORT"])


def start_printer(memory=None, **options):
    """`memory` is a limit such as "64M", and the other options are Popen's."""
    if memory:
        options["env"] = {**os.environ, "STET_MEMORY": memory}
    command = [os.environ["PROGRAM"], "--listen", f"127.0.0.1:{PORT}", "--speed", "1000000"]
    process = subprocess.Popen(command, stdout=subprocess.PIPE, **options)
    assert process.stdout.readline().startswith(b"listening on")
    return process


@contextmanager
def new_printer(width, height, **options):
    """Starts a printer with no data and a roll of this stock, and yields a client of it."""
    os.chdir(tempfile.mkdtemp(dir="."))
    printer = start_printer(**options)
    try:
        client = Client()
        client.load(width, height)
        yield client
    finally:
        printer.kill()
        printer.wait()


def connect(job=""):
    """Opens a connection, and writes a job on it in one go."""
    sender = socket.create_connection(("127.0.0.1", PORT))
    sender.sendall(job.encode())
    return sender


def wait_until(condition):
    deadline = time.monotonic() + 60
    while not condition():
        assert time.monotonic() < deadline, "it didn't happen in a minute"
        time.sleep(0.001)


def most_bars(settings):
    """Returns as many barcodes as a template can have, which cover the largest label."""
    return [f"BARS 0 {y} 2400 24 {settings}" for y in range(0, 2400, 24)]


class Client:
    def __init__(self, timeout=120):
        self.stream = socket.create_connection(("127.0.0.1", PORT), timeout).makefile("rw")

    def send(self, request):
        self.stream.write(request + "\n")
        self.stream.flush()

    def ask(self, request):
        self.send(request)
        reply = self.stream.readline().rstrip("\n")
        assert reply.startswith("OK"), f"{request[:40]} got {reply}"
        return reply.split()[1:]

    def listing(self, request):
        return [self.stream.readline().rstrip("\n") for _ in range(int(self.ask(request)[0]))]

    def load(self, width, height):
        for request in ["OPEN", f"LOAD {width} {height} 1000000", "CLOSE"]:
            self.ask(request)

    def wait_until_idle(self):
        while self.ask("STATUS")[0] == "printing":
            time.sleep(0.02)

    def print_largest(self, fields, values=""):
        """Prints the largest label, and returns the request that fetches it."""
        self.ask("\n".join(["TEMPLATE largest 2400 2400", *fields, "END"]))
        [batch] = self.ask(f"PRINT largest 1 {values}")
        self.wait_until_idle()
        return f"LABEL {batch} 1"
