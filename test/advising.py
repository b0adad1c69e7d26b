"""Takes the advice of $PROGRAM, for the scripts in this folder."""
import collections
import os
import pathlib
import re
import subprocess

from programs import folder_of

KEPT = "keep it as it is"
SET = "replace it with a set"
ORDERED_TABLE = "replace it with a keyed table (a dict of its items, in order)"
KEYED_TABLE = "replace it with a keyed table (a dict of the items with each key, in order)"
QUEUE = "replace it with a queue (a deque)"
COUNTED_QUEUE = "replace it with a queue (a deque) that counts its items"
COMPANION = "keep it, and add a companion index"
INDEXED_LIST = "make it a list that carries a companion index"
COUNTED_LIST = "make it a list that carries a companion count of its items"
VERDICTS = [
    KEPT, SET, ORDERED_TABLE, KEYED_TABLE, QUEUE, COUNTED_QUEUE, COMPANION, INDEXED_LIST,
    COUNTED_LIST,
]

Entry = collections.namedtuple("Entry", "name file line verdict details definitions")
ENTRY = re.compile(r"^\d+\. (\w+) \((.*?):(\d+)\): (.*)\n((?: .*\n)*)", re.M)
DEFINITIONS = re.compile(r"^Add to (.*?), .*\n((?: .*\n)*)", re.M)


def read_report(folder, options):
    report = subprocess.check_output([os.environ["PROGRAM"], ".", *options], cwd=folder, text=True)
    definitions = dict(DEFINITIONS.findall(report))
    return [Entry(*each, definitions.get(each[1], "")) for each in ENTRY.findall(report)]


def entries_for(files):
    """Returns the entries of the report on some files."""
    with folder_of(files) as folder:
        return read_report(folder, ())


def take_advice(files, options=()):
    """Returns those entries, and the files once they're patched."""
    with folder_of(files) as folder:
        entries = read_report(folder, options)
        command = [os.environ["PROGRAM"], ".", *options, "--diff"]
        if patch := subprocess.check_output(command, cwd=folder):
            subprocess.run(["patch", "-p0", "--silent"], input=patch, cwd=folder, check=True)
        return entries, {name: pathlib.Path(folder, name).read_text() for name in files}
