"""Runs the built program on lab/ and job.csv in the current folder."""
import os
import subprocess
import time
from collections import namedtuple

Ran = namedtuple("Ran", "exit_code stdout stderr seconds")


def start(*options):
    began = time.monotonic()
    ran = subprocess.run([os.environ["PROGRAM"], "lab", "job.csv", *options], capture_output=True)
    return Ran(ran.returncode, ran.stdout.decode(), ran.stderr.decode(), time.monotonic() - began)


def printed(*options, timed_as=None):
    """Returns the output of a run that has to succeed. With `timed_as`, it says how long that took."""
    ran = start(*options)
    assert ran.exit_code == 0, f"it exited with {ran.exit_code}: {ran.stderr}"
    if timed_as:
        print(f"{timed_as} took {ran.seconds:.1f} s")
    return ran.stdout


def refusal(*options):
    """Returns the message of a run that has to be refused."""
    ran = start(*options)
    assert (ran.exit_code, ran.stdout) == (1, ""), "it wasn't refused"
    return ran.stderr
