#!/usr/bin/env python3
"""Prints keys from Chromium with its default settings, and reads the sheets back from the PDF."""
import base64
import os
import pathlib
import re
import subprocess
import sys
import zlib

from chromium import Chromium

PAPERS = {"A4": (8.27, 11.69), "letter": (8.5, 11)}  # in inches
MARGIN = 28  # Chromium's default, in points


def sheets_of(pdf):
    """Returns each sheet's runs of text, as (words, baseline, type size) in points."""
    objects = dict(re.findall(rb"(?s)(\d+) 0 obj\n(.*?)\nendobj", pdf))

    def stream(key, source):
        number = re.search(key + rb" (\d+) 0 R", source)[1]
        return zlib.decompress(objects[number].split(b"stream\n", 1)[1]).decode("latin1")

    def letters_of(font):
        table, letters = stream(b"/ToUnicode", font), {}
        for glyph, codes in re.findall(r"(?m)^<(\w+)> <(\w+)>$", table):
            letters[int(glyph, 16)] = bytes.fromhex(codes).decode("utf-16-be")
        for row in re.findall(r"(?m)^<(\w+)> <(\w+)> <(\w+)>$", table):
            first, last, code = (int(number, 16) for number in row)
            letters.update({glyph: chr(code + glyph - first) for glyph in range(first, last + 1)})
        return letters

    def runs_of(page):
        fonts = re.findall(rb"(/F\d+) (\d+) 0 R", page)
        fonts = {name.decode(): letters_of(objects[number]) for name, number in fonts}
        runs, frames = [], [(1, 0)]  # Each frame is how heights are scaled and shifted.
        for line in stream(b"/Contents", page).splitlines():
            *values, operator = line.split() or [""]
            scale, shift = frames[-1]
            if operator == "q":
                frames.append(frames[-1])
            elif operator == "Q":
                frames.pop()
            elif operator == "cm":
                frames[-1] = (scale * float(values[3]), shift + scale * float(values[5]))
            elif operator == "Tf":
                letters, size = fonts[values[0]], abs(scale) * float(values[1])
            elif operator == "Tm":
                baseline = shift + scale * float(values[5])
            elif operator == "Tj":
                glyphs = re.findall(r"\w{4}", values[-1])
                runs.append(("".join(letters[int(glyph, 16)] for glyph in glyphs), baseline, size))
        return runs

    return [runs_of(page) for page in objects.values() if re.search(rb"/Type /Page\b", page)]


def faults_of(sheets, height, text_key):
    def has(sheet, words, smallest=0):
        whole = "".join(
            run
            for run, baseline, size in sheet
            if size >= smallest and MARGIN + size / 4 <= baseline <= height - MARGIN - size
        )
        return words.replace(" ", "") in whole.replace(" ", "").replace("ﬀ", "ff").replace("ﬂ", "fl")

    for at, sheet in enumerate(sheets):
        if not sheet:
            yield f"sheet {at + 1} is blank"

    # These are just above the grid and just below it.
    if not (has(sheets[0], "or places its dog.") and has(sheets[0], "Grade:")):
        yield "the grid isn't whole"

    for step in re.findall(r"(?m)^\d+\. .*", text_key):
        if sum(has(sheet, step, smallest=8) for sheet in sheets) != 1:
            yield f"step {step.split('.')[0]} isn't whole, on one sheet, in 8 points"


def run(*arguments):
    subprocess.run([os.environ["PROGRAM"], "out", *arguments], check=True, capture_output=True)


puzzles = [(4, "easy", 1), (6, "easy", 42), (16, "hard", 1), (26, "hard", 5)]
for size, grade, seed in puzzles + [(8, "easy", seed) for seed in range(1, 21)]:
    run("--size", str(size), "--grade", grade, "--seed", str(seed))

pathlib.Path("few.txt").write_text("puzzle: 6 easy 42\ndog: Bella, beagle\ndog: Buddy\n")
pathlib.Path("wide.txt").write_text("puzzle: 16 hard 1\n" + f"dog: {'W' * 20}\n" * 16)
run("--page", "few.txt")
run("--page", "wide.txt")

faults = []
with Chromium() as browser:
    for key in sorted(pathlib.Path("out").glob("*-key.svg")):
        browser.open(key)
        for paper, (width, height) in PAPERS.items():
            pdf = browser.call("Page.printToPDF", paperWidth=width, paperHeight=height)["data"]
            sheets = sheets_of(base64.b64decode(pdf))
            for fault in faults_of(sheets, height * 72, key.with_suffix(".txt").read_text()):
                faults.append(f"{key.name} on {paper}: {fault}")

sys.exit("\n".join(faults) or None)
