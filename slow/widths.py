#!/usr/bin/env python3
"""Fills the heading and a name with each character in turn, and checks in Chromium that they fit.

Run it as `PROGRAM=out/heatmatch slow/widths.py`. It only sees the fonts that are installed.
"""
import os
import re
import subprocess
import tempfile
import unicodedata
from concurrent.futures import ThreadPoolExecutor

MEASURE = """<script>
const room = {title: 1104, tick: 440}, texts = [...document.querySelectorAll("text")];
const long = texts.filter(text => text.getComputedTextLength() > room[text.classList[0]] + 4);
document.body.textContent = `too long: [${long.map(text => text.parentNode.id)}]`;
</script>"""


def chart(words):
    cell = words.replace('"', '""')
    flows = f'name,start,target,heat_per_degree\n"i{cell}",200,50,1\nB,20,150,1\n'
    command = [os.environ["PROGRAM"], f"--title=i{words}"]
    return subprocess.run(command, input=flows.encode(), stdout=subprocess.PIPE, check=True).stdout.decode()


def sample(code):
    # A mark only counts as no columns if it's among the first few on its letter.
    is_mark = unicodedata.category(chr(code)) in ("Mn", "Me", "Cf")
    picture = chart((chr(code) * 4 + "W" if is_mark else chr(code)) * 80)
    texts = re.findall(r"<text class='(?:title'|tick' transform)[^<]*</text>", picture)
    return f"<g id='{code:x}'>{texts[0]}{texts[1]}</g>"


def check(codes):
    style = re.search(r"<style>.*</style>", chart(""), re.S)[0]
    with tempfile.TemporaryDirectory() as folder:
        with open(f"{folder}/page.html", "w", encoding="utf-8") as page:
            page.write(f"<meta charset=utf-8>{style}<svg>{''.join(map(sample, codes))}</svg>{MEASURE}")
        command = ["chromium", "--headless", "--no-sandbox", f"--user-data-dir={folder}", "--dump-dom", page.name]
        shown = subprocess.run(command, capture_output=True, encoding="utf-8", timeout=600).stdout
    return re.search(r"<body>too long: \[(.*?)\]", shown)[1]


# Chinese characters and Korean syllables are all as wide as each other, so a few stand for the rest.
codes = [
    code for code in range(1, 0x20000)
    if unicodedata.category(chr(code)) not in ("Cn", "Cs")
    and (code % 100 == 0 or not unicodedata.name(chr(code), "").startswith(("CJK UNIFIED", "HANGUL SYLLABLE")))
]
with ThreadPoolExecutor(4) as pool:
    too_long = [found for found in pool.map(check, [codes[at::24] for at in range(24)]) if found]
assert not too_long, too_long
