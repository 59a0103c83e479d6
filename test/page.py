#!/usr/bin/env python3
"""Pastes stills and films into one web page, and sees that each looks as it does alone."""
import os
import re
import subprocess

import chromium

# The page has no doctype, so a browser ignores the case of its classes. Films stop in frame 203.
PAGE = """<body style="margin:0">%s<script>
  for (const svg of document.querySelectorAll('svg')) { svg.pauseAnimations(); svg.setCurrentTime(20.35); }
</script>"""
IN_VIEW = "position:absolute;left:0;top:0;width:900px"
BESIDE = "position:absolute;left:-900px;top:0;width:900px"


def draw(options):
    return subprocess.check_output([os.environ["PROGRAM"], *options.split()], text=True)


def screenshot(*placed):
    html = PAGE % "".join(f'<div style="{style}">{svg}</div>' for svg, style in placed)
    chromium.load(html, "--window-size=900,1300", "--hide-scrollbars", "--screenshot=page.png")
    with open("page.png", "rb") as picture:
        return picture.read()


stills = ["--seed 7 --frame 203", "--seed 11 --frame 281"]
more_stills = ["--seed 7 --frame 203 --no-curtains", "--seed 7 --frame 0", "--seed -7 --frame 203"]
films = ["--seed 7", "--seed 7 --no-curtains", "--seed 11"]
documents = {options: draw(options) for options in stills + more_stills + films}

# Classes and ids belong to the whole page. A shared id won't do even if it means the same, since it
# stops working when the first document that has it is hidden.
styles, owners = {}, {}
for options, svg in documents.items():
    for name, style in re.findall(r"([^{}]+)\{(.*?)\}", re.search("<style>(.*?)</style>", svg)[1]):
        assert styles.setdefault(name.lower(), style) == style, f"{name} has two styles"
    ids = re.findall(r' id="(.*?)"', svg)
    assert set(re.findall(r"url\(#(.*?)\)", svg)) == set(ids)
    for name in ids:
        assert owners.setdefault(name, options) == options, f"two documents have the id {name}"

first, second, film = documents[stills[0]], documents[stills[1]], documents["--seed 11"]
for own, other in [(first, second), (second, first), (film, first)]:
    alone = screenshot((own, IN_VIEW))
    assert len(alone) > 500_000, "the page is nearly blank"
    assert screenshot((own, IN_VIEW), (other, BESIDE)) == alone, "a later SVG spoils it"
    assert screenshot((other, "display:none"), (own, IN_VIEW)) == alone, "a hidden SVG spoils it"
