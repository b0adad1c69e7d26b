#!/usr/bin/env python3
"""Puts each kind of link in each part of a folder, and gives that folder by each kind of path.

A link that may hide scripts has to be named once on standard error, and nothing else may change.
"""
import itertools
import os
import subprocess

from faults import check_all
from programs import STORE, Link, folder_of

FILES = {"proj/store.py": STORE, "proj/old/a.py": "", "proj/notes": "", "shared/b.py": "", "data": ""}
FILES |= {"proj/.latest": Link("old"), "proj/.shared": Link("../shared"), "proj/.loop": Link(".loop")}
PLACES = ["proj/common", "proj/sub/more/my lib", "proj/.common", "proj/.venv/lib64"]

# The adviser can't see what's outside the given folder, so any of that may be a folder.
FOLDERS = ["proj/old", "proj", "proj/.latest", "proj/.shared", "shared"]
OUTSIDE = ["data", "missing"]
OTHERS = ["proj/notes", "proj/missing", "proj/.latest/a.py", "proj/.loop"]

# In these, LINK is the link's path, and TOP is the absolute path of the current folder.
WITHOUT_LINK = [["proj"], ["--diff", "./proj/"], ["proj", "proj"], ["proj", "shared"]]
WITH_LINK = [["proj", "LINK"], ["./LINK/", "proj"], ["--diff", "proj", "TOP/LINK"]]


def run(top, arguments, **streams):
    streams = streams or {"stderr": subprocess.PIPE}
    command = [os.environ["PROGRAM"], *arguments]
    return subprocess.run(command, cwd=top, stdout=subprocess.PIPE, text=True, **streams)


def find_fault(place, target, template, is_absolute):
    with folder_of(FILES | {place: Link(os.path.relpath(target, os.path.dirname(place)))}) as top:
        if is_absolute:
            os.remove(f"{top}/{place}")
            os.symlink(f"{top}/{target}", f"{top}/{place}")
        arguments = [each.replace("LINK", place).replace("TOP", top) for each in template]
        linked = run(top, arguments)
        os.remove(f"{top}/{place}")
        is_given = template in WITH_LINK
        if linked.returncode or not (is_given or linked.stdout == run(top, arguments).stdout):
            return f"changed the advice: {linked}"

    is_named = target not in OTHERS and "/." not in place and not is_given
    warning = f"adviser: {place} wasn't read, since it's a link that may lead to a folder\n"
    if linked.stderr != (warning if is_named else ""):
        return f"got {linked.stderr!r}"


def main():
    cases = [
        *itertools.product(PLACES, FOLDERS + OUTSIDE + OTHERS, WITHOUT_LINK, [False, True]),
        *itertools.product(PLACES[:2], ["proj/old", "shared"], WITH_LINK, [False, True]),
    ]
    check_all(cases, lambda case: find_fault(*case), "links")

    # A warning that can't be written changes nothing either.
    with folder_of(FILES | {"proj/common": Link("old")}) as top, open("/dev/full", "w") as full:
        lost = run(top, ["proj"], stderr=full)
        assert (lost.returncode, lost.stdout) == (0, run(top, ["proj"]).stdout), lost
    print(f"{len(cases)} links were dealt with.")


main()
