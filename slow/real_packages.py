#!/usr/bin/env python3
"""Times $PROGRAM on published packages, which have to be installed. Run it in an empty folder."""
import importlib.util
import os
import pathlib
import resource
import shutil
import subprocess
import sys
import time


def folder_of(package):
    return pathlib.Path(importlib.util.find_spec(package).origin).parent


def check(seconds, *arguments):
    command = [os.environ["PROGRAM"], *map(str, arguments)]
    start = time.monotonic()
    try:
        subprocess.run(command, capture_output=True, check=True, timeout=seconds)
    except subprocess.TimeoutExpired:
        sys.exit(f"{' '.join(command[1:])} took over {seconds} seconds.")
    print(f"{time.monotonic() - start:4.1f} s for", *command[1:])


for folder in folder_of("jedi"), folder_of("pydantic"), folder_of("sympy") / "solvers":
    check(10, folder)

shutil.copytree(pathlib.Path(__file__).parent.parent / "example", "scripts")
shutil.copytree(folder_of("sympy"), "scripts/vendor/sympy", ignore=shutil.ignore_patterns("*.pyc"))
check(60, "scripts", "--exclude", "scripts/vendor")

megabytes = resource.getrusage(resource.RUSAGE_CHILDREN).ru_maxrss // 1024
print(f"{megabytes} MB at most")
assert megabytes < 1900, "that's too much memory"
