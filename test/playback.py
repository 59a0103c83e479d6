#!/usr/bin/env python3
"""Plays a whole film by SVG's timing rules, and compares what's showing with the stills."""
import itertools
import os
import re
import subprocess
import xml.etree.ElementTree as ElementTree

FRAMES = 960
SVG = "{http://www.w3.org/2000/svg}"


def draw(*options):
    command = [os.environ["PROGRAM"], "--seed", "11", *options]
    return ElementTree.fromstring(subprocess.check_output(command))


def value_at(animation, seconds):
    duration = float(animation.get("dur").rstrip("s"))
    share = seconds % duration / duration
    keys = zip(animation.get("keyTimes").split(";"), animation.get("values").split(";"))
    return [value for time, value in keys if float(time) <= share][-1]


def showing(element, seconds, scroll=0):
    """Yields each path that's showing, with how far it has slid down the page."""
    display, slide = element.find(SVG + "animate"), element.find(SVG + "animateTransform")
    if display is not None and value_at(display, seconds) == "none":
        return
    if slide is not None:
        scroll = int(value_at(slide, seconds).split()[1])
    elif moved := re.fullmatch(r"translate\(0 (\d+)\)", element.get("transform", "")):
        scroll = int(moved[1])
    if element.get("class"):
        yield element.get("class"), element.get("d"), scroll
    for child in element:
        yield from showing(child, seconds, scroll)


def is_on_page(path, scroll):
    for stroke in path.split("M")[1:]:
        steps = [int(number) for number in re.findall(r"-?\d+", stroke)][1::2]
        if any(0 <= y + scroll <= 1160 for y in itertools.accumulate(steps)):
            return True
    return False


def picture(document, seconds):
    styles = dict(re.findall(r"\.(\w+)\{(.*?)\}", document.find(SVG + "style").text))
    return [
        (styles[name], path, scroll)
        for name, path, scroll in showing(document, seconds)
        if is_on_page(path, scroll)
    ]


def check_is_plain(element):
    """Refuses whatever `showing` would overlook, such as a group that fades or a loop that stops."""
    tag, attributes = element.tag.removeprefix(SVG), set(element.attrib)
    if tag == "g":
        assert attributes <= {"display", "transform", "clip-path"}, attributes
        assert "display" not in attributes or element.find(SVG + "animate") is not None
    elif tag in ["animate", "animateTransform"]:
        timing = {"values", "keyTimes", "dur"}
        rest = {name: element.get(name) for name in attributes - timing}
        slide = {"attributeName": "transform", "type": "translate"}
        what = {"attributeName": "display"} if tag == "animate" else slide
        assert rest == {**what, "calcMode": "discrete", "repeatCount": "indefinite"}, rest
    elif tag == "path":
        assert attributes == {"class", "d"} or element.get("fill").startswith("url(#grain-"), attributes
    else:
        assert tag == "rect", tag
    for child in element:
        check_is_plain(child)


for options in [[], ["--no-curtains"]]:
    film = draw(*options)
    check_is_plain(film.find(SVG + "g"))
    for frame in [0, 1, 2, 137, 216, 500, 777, FRAMES - 1, FRAMES, FRAMES + 1]:
        still = picture(draw(*options, "--frame", str(frame)), 0)
        assert len(still) > 300, f"frame {frame} is nearly blank"
        for part in [0.01, 0.99]:
            assert picture(film, (frame + part) / 10) == still, f"frame {frame} isn't its still"
