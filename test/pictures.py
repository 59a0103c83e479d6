#!/usr/bin/env python3
"""Reads the whole film as pictures from a pipe, as a video encoder does."""
import os
import resource
import signal
import subprocess
import time

PROGRAM = [os.environ["PROGRAM"], "--seed", "7", "--format", "ppm"]
HEADER = b"P6\n900 1160\n255\n"
SIZE = len(HEADER) + 900 * 1160 * 3


def read_film(command, stills):
    with subprocess.Popen(command, stdout=subprocess.PIPE) as film:
        for frame in range(960):
            picture = film.stdout.read(SIZE)
            assert picture.startswith(HEADER) and len(picture) == SIZE, f"frame {frame} is malformed"
            assert picture == stills.get(frame, picture), f"frame {frame} isn't its still"
        assert film.stdout.read() == b"", "there are more than 960 pictures"
    assert film.returncode == 0


stills = {
    frame: subprocess.check_output([*PROGRAM, "--frame", str(frame + 960)])
    for frame in [0, 1, 2, 3, 4, 203, 500, 959]
}

start = time.monotonic()
read_film(PROGRAM, stills)
whole_run = time.monotonic() - start
assert whole_run <= 96, f"the film took {whole_run:.0f} s to make"
megabytes = resource.getrusage(resource.RUSAGE_CHILDREN).ru_maxrss / 1000
assert megabytes < 500, f"the film took {megabytes:.0f} MB"

# The whole film has its curtains down too. There's one in sight in each of these frames.
bare = [*PROGRAM, "--no-curtains"]
bare_stills = {
    frame: subprocess.check_output([*bare, "--frame", str(frame)]) for frame in [0, 203, 500, 959]
}
assert all(picture != stills[frame] for frame, picture in bare_stills.items())
read_film(bare, bare_stills)

# A reader that stops after one picture doesn't have to wait for the rest to be made.
start = time.monotonic()
with subprocess.Popen(PROGRAM, stdout=subprocess.PIPE) as film:
    assert film.stdout.read(SIZE) == stills[0]
assert film.returncode == -signal.SIGPIPE  # A shell calls that 141.
assert time.monotonic() - start < whole_run / 4

with open("/dev/full", "wb") as full:
    assert subprocess.run(PROGRAM, stdout=full, stderr=subprocess.DEVNULL).returncode == 1
