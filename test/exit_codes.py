#!/usr/bin/env python3
"""Checks the exit code of a second printer that can't start, and that the first goes on."""
import subprocess

from printer import PORT, PROGRAM, running_printer


def exit_code(port, *options):
    command = [PROGRAM, "--listen", f"127.0.0.1:{port}", *options]
    return subprocess.run(command, timeout=60).returncode


with running_printer() as client:
    assert exit_code(PORT + 1) == 3  # The data is in use.
    assert exit_code(PORT, "--data", "other") == 1  # The port is in use.
    assert exit_code(PORT + 1, "--data", "other", "--speed", "0") == 2
    assert client.ask("STATUS")[0] == "out_of_paper"
