#!/usr/bin/env python3
"""Measures in Chromium which way the dogs' names and notes run, on a page and in its key."""
import json
import os
import pathlib
import subprocess
import sys

from chromium import Chromium

pathlib.Path("march.txt").write_text(encoding="utf-8", data="""
puzzle: 6 easy 42
dog: רקס, מעורב Labrador, אוהב ילדים!
dog: ريكس, كلب Husky، يحب الأطفال!
dog: Bella, answers to בלה too!
dog: מקס Jr!, 3 שנים וחצי.
dog: Pip פיפ?
""")
subprocess.run([os.environ["PROGRAM"], "out", "--page", "march.txt"], check=True, capture_output=True)

# Each list is some parts of one line, as they should lie from left to right.
EXPECTED = {
    "out/march-page.svg": [
        ["!", "ילדים", "אוהב", ",", "Labrador", "מעורב"],
        ["!", "الأطفال", "يحب", "،", "Husky", "كلب"],
        ["answers", "בלה", "too", "!"],
        ["!", "Jr", "מקס"],
        [".", "וחצי", "שנים", "3"],
        ["Pip", "פיפ", "?"],
    ],
    "out/march-6x6-easy-42-key.svg": [
        ["yard D", "(", "!", "Jr", "מקס", ")", "so"],
        ["so", "Pip", "פיפ", "?", "sits"],
        ["yard A", "(", "רקס", ")", "so", "sits"],
    ],
}

# Gives the x of each part, for each line that has them all.
PLACES = """parts => [...document.querySelectorAll("text")]
    .filter(line => parts.every(part => line.textContent.includes(part)))
    .map(line => parts.map(part => line.getExtentOfChar(line.textContent.indexOf(part)).x))"""

faults = []
with Chromium() as browser:
    for path, lines in EXPECTED.items():
        browser.open(path)
        for parts in lines:
            found = browser.evaluate(f"({PLACES})({json.dumps(parts)})")
            if not found or any(places != sorted(places) or places[0] < 0 for places in found):
                faults.append(f"{path}: {parts} are at {found}")

sys.exit("\n".join(faults) or None)
