"""Has a new Python run whole programs, before and after the patch that $PROGRAM makes for each.

A program is a dict of its files' sources, and the first file is the one to run. Those in UNSEEN
can be imported, but the adviser doesn't read them.
"""
import contextlib
import os
import pathlib
import subprocess
import sys
import tempfile

from faults import check_all

UNSEEN = ".unseen"

# This list becomes a set, unless some other code is known to use it.
STORE = "ids = []\nfor a in 3, 1, 3, 2:\n    if a not in ids: ids.append(a)\n"


class Link(str):
    """The target of a symbolic link, in place of a file's source."""


@contextlib.contextmanager
def folder_of(files):
    """Gives the absolute path of a temporary folder that holds these files."""
    with tempfile.TemporaryDirectory(dir=".") as folder:
        for name, source in files.items():
            path = pathlib.Path(folder, name)
            path.parent.mkdir(parents=True, exist_ok=True)
            if isinstance(source, Link):
                path.symlink_to(source)
            else:
                path.write_text(source)
        yield os.path.abspath(folder)


def find_fault(files, paths, must_be_edited):
    with folder_of(files) as folder:

        def run(*command, **options):
            return subprocess.run(command, cwd=folder, capture_output=True, text=True, **options)

        python = [sys.executable, "-B", "-S", next(iter(files))]
        env = os.environ | {"PYTHONPATH": UNSEEN}
        before = run(*python, env=env)
        if before.returncode:
            return f"is wrong as it was drawn: {before.stderr}"

        patch = run(os.environ["PROGRAM"], "--diff", *paths, check=True).stdout
        if not patch:
            return "got no advice" if must_be_edited else None
        if run("patch", "-p0", "--force", input=patch).returncode:
            return f"couldn't be patched by:\n{patch}"

        after = run(*python, env=env)
        if after.returncode or after.stdout != before.stdout:
            return f"printed {before.stdout!r}, and then {after.stdout + after.stderr!r}:\n{patch}"


def listing_of(files):
    return "\n".join(f"# {name}\n{source}" for name, source in files.items())


def check(programs, paths=(".",), must_be_edited=False):
    """Exits unless each program prints the same once it's patched."""
    count = check_all(
        programs, lambda files: find_fault(files, paths, must_be_edited), "programs", listing_of
    )
    print(f"{count} programs gave the same results.")
