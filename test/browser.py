#!/usr/bin/env python3
"""Compares PPM pictures with what Chromium makes of the same frames as SVG."""
import base64
import os
import re
import subprocess

import chromium

# The page paints the SVG on a canvas, and writes out the canvas's bytes.
PAGE = """<body><img src="data:image/svg+xml;base64,%s" width=%d height=%d onload="
  const canvas = new OffscreenCanvas(this.width, this.height).getContext('2d');
  canvas.drawImage(this, 0, 0, this.width, this.height);
  const bytes = canvas.getImageData(0, 0, this.width, this.height).data;
  document.body.textContent = 'pixels:' + btoa(Array.from(bytes, b => String.fromCharCode(b)).join(''));
">"""


def draw(*options):
    return subprocess.check_output([os.environ["PROGRAM"], *map(str, options)])


def in_browser(svg, width, height):
    dom = chromium.load(PAGE % (base64.b64encode(svg).decode(), width, height), "--dump-dom")
    pixels = bytearray(base64.b64decode(re.search(rb"pixels:([\w+/=]+)<", dom)[1]))
    del pixels[3::4]
    return pixels


# There's a frame on each tracing. Below 900, Chromium draws the grain's specks too heavily.
for seed, frame, width, height in [(7, 203, 900, 1160), (11, 283, 900, 1160), (0, 122, 1800, 2320)]:
    wanted = in_browser(draw("--seed", seed, "--frame", frame), width, height)
    picture = draw("--seed", seed, "--frame", frame, "--format", "ppm", "--width", width)
    errors = [abs(a - b) for a, b in zip(picture[-len(wanted) :], wanted)]
    mean, far_off = sum(errors) / len(errors), sum(error > 40 for error in errors) / len(errors)
    assert mean < 3 and far_off < 0.002, f"seed {seed}: off by {mean:.1f}, {far_off:.2%} by far"
