#!/usr/bin/env python3
"""Spells the given paths and an excluded one in each way, and checks which scripts are patched."""
import itertools
import os
import re
import subprocess

from faults import check_all
from programs import STORE, Link, folder_of

SCRIPTS = ["clean.py", "old/a.py", "old/2019/b.py", "old_dois.py", "older/c.py", "shared/d.py"]
FILES = dict.fromkeys(SCRIPTS, STORE)
OLD = {"old/a.py", "old/2019/b.py"}

# In a path, TOP is the absolute path of the current folder, and NAME is that folder's name.
WHOLE = [["."], ["TOP"], ["../NAME/"], ["old/.."], SCRIPTS, ["old/2019", "TOP", "."]]
OLD_FOLDER = ["old", "./old/", "TOP/old", "TOP//old/.", "../NAME/old", "older/../old"]


def cases():
    """Gives the links to make, the paths, the excluded path, and the scripts that it covers."""
    for paths, excluded in itertools.product(WHOLE, OLD_FOLDER):
        yield {}, paths, excluded, OLD
        yield {}, paths, f"{excluded}/a.py", {"old/a.py"}
        yield {"latest": "old"}, paths, excluded.replace("/old", "/latest"), OLD

        # A script with two names is excluded by either.
        yield {"alias.py": "old/a.py"}, ["alias.py", *paths], excluded, OLD
        yield {"alias.py": "old/a.py"}, paths, "alias.py", {"old/a.py"}
        if paths != SCRIPTS:
            yield {"old/alias.py": "../clean.py"}, paths, excluded, OLD | {"clean.py"}

    # So is one that's given through a link in the excluded folder.
    for top, excluded, rest in itertools.product([".", "TOP"], OLD_FOLDER, ["", "/d.py"]):
        paths = [top, f"{top}/old/common{rest}"]
        yield {"old/common": "../shared"}, paths, excluded, OLD | {"shared/d.py"}
    for excluded, link in itertools.product(OLD_FOLDER, ["old/common", "old/common/"]):
        yield {"old/common": "../shared"}, [link, *SCRIPTS], excluded, OLD | {"shared/d.py"}

    # A link's neighbors aren't where it leads.
    for link in ["old/shared", "old/shared/", "old/shared/."]:
        yield {"old/shared": "../shared"}, [*SCRIPTS, link], "shared", {"shared/d.py"}
    yield {"old/c.py": "../older/c.py"}, [*SCRIPTS, "old/c.py"], "older", {"older/c.py"}


def find_fault(links, paths, excluded, covered):
    with folder_of(FILES | {name: Link(target) for name, target in links.items()}) as top:
        arguments = [
            each.replace("NAME", os.path.basename(top)).replace("TOP", top)
            for each in ["--diff", *paths, "--exclude", excluded]
        ]
        done = subprocess.run([os.environ["PROGRAM"], *arguments], cwd=top, capture_output=True, text=True)
        patched = {
            os.path.relpath(os.path.realpath(os.path.join(top, name)), os.path.realpath(top))
            for name in re.findall(r"^--- (.*)\t$", done.stdout, re.M)
        }

    others = [line for line in done.stderr.splitlines() if "may lead to a folder" not in line]
    if done.returncode or others or patched != set(SCRIPTS) - covered:
        return f"patched {sorted(patched)}, and exited with {done.returncode}: {done.stderr}"


count = check_all(cases(), lambda case: find_fault(*case), "command lines")
print(f"{count} command lines excluded just the scripts that they cover.")
