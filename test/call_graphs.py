#!/usr/bin/env python3
"""Has a list go through 40 layers of helpers, with several ways through each.

There are too many ways through them all to follow one by one, so a report shows that none was.
"""
import itertools
import os
import pathlib
import subprocess
import sys

LAYERS = 40
BODIES = [
    "if a: return NEXT(ys)\n    return NEXT(ys)",
    "zs = NEXT(ys)\n    if a: return zs\n    return zs",
    "zs = NEXT(ys)\n    if a: zs = NEXT(ys)\n    return zs",
    "return NEXT(NEXT(ys))",
    "return NEXT(ys) or NEXT(ys)",
    "global xs\n    xs = NEXT(ys)\n    return NEXT(xs)",
]
LAST_BODIES = ["return list(ys)", "return ys", "ys.sort(); a in ys; return ys"]
MAINS = [
    "xs = step_0([])\nfor a in b: xs.index(a)",
    "xs = []\nfor a in b:\n    if a in xs: xs = step_0(xs)",
]

for body, last_body, main in itertools.product(BODIES, LAST_BODIES, MAINS):
    bodies = [body.replace("NEXT", f"step_{at + 1}") for at in range(LAYERS)] + [last_body]
    helpers = "".join(f"def step_{at}(ys):\n    {each}\n" for at, each in enumerate(bodies))
    pathlib.Path("script.py").write_text(helpers + main)
    try:
        subprocess.check_output([os.environ["PROGRAM"], "script.py"], timeout=30)
    except subprocess.TimeoutExpired:
        sys.exit(f"There was no report in 30 seconds.\n\n{helpers}{main}")
