#!/usr/bin/env python3
"""Pauses the built program just after it begins, and copies a longer household file over its own.
The quoted weights make it read the file whole."""
import os
import signal
import subprocess
import time

HEADER = "weight,income,adults,children\n"
OLD, NEW = HEADER + '"1",10000,1,0\n' * 10_000_000, HEADER + '"1",20000,1,0\n' * 11_000_000

# The old file's total is right if the pause comes after the reading.
TOTALS = ("The proposal raises $22,000,000,000.00.", "The proposal raises $10,000,000,000.00.")


def write(name, text):
    with open(name, "w") as file:
        file.write(text)


write("current", "# no tax\n")
write("proposal", "bracket a 10% above 0\n")
for delay in (0.015, 0.04):
    write("sample", OLD)
    command = [os.environ["PROGRAM"], "sample", "current", "proposal"]
    with subprocess.Popen(command, stdout=subprocess.PIPE, text=True) as run:
        time.sleep(delay)
        run.send_signal(signal.SIGSTOP)
        try:
            write("sample", NEW)
        finally:
            run.send_signal(signal.SIGCONT)
        report = run.stdout.read()
    assert run.returncode == 0 and report.startswith(TOTALS), report[:200]
