#!/usr/bin/env python3
"""Makes random programs of several files and lists, and checks all that $PROGRAM says of them.

Each list is made to suit one container, and is scanned at a known depth, so the verdicts and the
ranking are known exactly. Python then runs each program before and after its patch. To search
further, pass the first seed and the number of programs.
"""
import collections
import contextlib
import importlib
import io
import pathlib
import random
import re
import shutil
import sys

import advising
from steps import SEARCHES, indent, new_unseen

sys.dont_write_bytecode = True

# A verdict, a scan, and another step. In these, XS stands for the list.
KINDS = [
    (advising.SET, "print(a in XS)", "XS.append(a)"),
    (advising.ORDERED_TABLE, "if a not in XS: XS.append(a)", "print(*XS)"),
    (advising.KEYED_TABLE, SEARCHES[3], "XS.append(a)"),
    (advising.QUEUE, "if XS: print(XS.pop(0))", "XS.extend([a, a])"),
    (advising.COUNTED_QUEUE, "if a in XS: print(XS.pop(0))", "XS.append(a)"),
    (advising.INDEXED_LIST, "print(XS.count(a))", "XS.append(a)"),
    (advising.COUNTED_LIST, "if a in XS: print(XS.pop())", "XS.append(a)"),
    (advising.KEPT, "print(a in XS)", "XS.append(a)\nunseen.show(XS)"),
    (None, "print(len(XS))", "XS.append(a)"),
]

# A module's name has the program's seed in place of #, so that many can be given at once.
MODULES = ["early#", "store#", "pkg#", "pkg#.store#", "pkg#.sub#.tools#"]

# These reach the list NAME of the module HOME in ways that the adviser can't follow.
HIDDEN_ROUTES = [
    "from HOME import *\nhidden = NAME",
    "import HOME\nhidden = getattr(HOME, 'NAME')",
    "try:\n    from HOME import NAME as hidden\nexcept ImportError:\n    hidden = None",
    "import importlib\nhidden = importlib.import_module('HOME').NAME",
    "import sys\nhidden = sys.modules['HOME'].NAME",
]

Expected = collections.namedtuple("Expected", "name verdict depth")


class Program:
    def __init__(self, seed):
        self.seed, self.rng, self.aliases = seed, random.Random(seed), 0
        self.code = {module: ["import unseen"] for module in [*MODULES, "pkg#.sub#", "main#"]}
        self.hiding, self.turn, self.lists = {}, [], []
        for number in range(self.rng.randint(2, 5)):
            self.add_list(number)

        keys = [self.rng.randrange(3) for _ in range(4)]
        self.rng.shuffle(self.turn)
        self.code["main#"] += [f"for a in unseen.records({keys}) * 2:", "    k = a.serial"]
        self.code["main#"] += map(indent, self.turn)

    def add_list(self, number):
        name, home = f"ids_{number}", self.rng.choice(MODULES)
        self.code[home].append(f"{name} = []")
        verdict, scan, other = self.rng.choice(KINDS)
        depth = 1 + self.add_step(number, home, scan)
        self.add_step(number, home, other)
        if verdict and self.rng.random() < 0.1:
            self.hide(name, home)
            verdict = advising.KEPT
        if verdict:
            self.lists.append(Expected(name, verdict, depth))

    def add_step(self, number, home, step):
        """Has main take a step, by itself or in a helper. Returns how many loops that adds."""
        reached = self.reach(home, f"ids_{number}")
        inner, outer = self.rng.randrange(2), self.rng.randrange(2)
        step = nest(step.replace("XS", f"given_{number}"), inner)
        if self.rng.random() < 0.3:
            code = f"given_{number} = {reached}\n{step}"
        else:
            helper, module = self.new_name("step"), self.rng.choice(MODULES)
            self.code[module].append(f"def {helper}(a, k, given_{number}):\n{indent(step)}")
            code = f"{self.reach(module, helper)}(a, k, {reached})"
        self.turn.append(nest(code, outer))
        return inner + outer

    def new_name(self, stem):
        self.aliases += 1
        return f"{stem}{self.aliases}"

    def reach(self, module, name):
        """Imports a name into main in one of the ways that are followed, and returns its code."""
        package, _, last = module.rpartition(".")
        if package and self.rng.random() < 0.3:
            relay = f"{package}.{self.new_name('relay')}#"
            self.code[relay] = [f"from .{last} import {name}"]
            return self.reach(relay, name)

        alias = self.new_name("alias")
        ways = [(f"from {module} import {name} as {name}_{alias}", f"{name}_{alias}")]
        if module != "pkg#":
            ways.append((f"import {module} as {alias}", f"{alias}.{name}"))
        if package:
            ways.append((f"from {package} import {last} as {alias}", f"{alias}.{name}"))
        statement, code = self.rng.choice(ways)
        self.code["main#"].append(statement)
        return code

    def hide(self, name, home):
        plugin = f"pkg#.{self.new_name('plugin')}#"
        route = self.rng.choice(HIDDEN_ROUTES).replace("HOME", home).replace("NAME", name)
        self.hiding[plugin] = [route, "def touch(a):\n    hidden.append(a)\n    print(hidden)"]
        self.turn.append(f"{self.reach(plugin, 'touch')}(a)")

    def files(self, modules):
        def path(module):
            is_package = module.endswith(("pkg#", "sub#"))
            stem = module.replace(".", "/") + ("/__init__" if is_package else "")
            return f"program#/{stem}.py".replace("#", str(self.seed))

        return {
            path(module): "\n".join([*lines, ""]).replace("#", str(self.seed))
            for module, lines in modules.items()
        }

    def all_files(self):
        return self.files(self.code | self.hiding)

    def ranking(self):
        """The deepest scans come first, and a tie goes to the list that's mentioned first."""
        text = "".join(source for _, source in sorted(self.files(self.code).items()))

        def first_mention(each):
            return re.search(rf"(ids|given){each.name[3:]}", text).start()

        return sorted(self.lists, key=lambda each: (-each.depth, first_mention(each)))


def nest(code, loops):
    return f"for _ in 'ab':\n{indent(code)}" if loops else code


def run(seed, files):
    for name, source in files.items():
        pathlib.Path(name).parent.mkdir(parents=True, exist_ok=True)
        pathlib.Path(name).write_text(source)

    path, modules = sys.path[:], set(sys.modules)
    sys.path.insert(0, f"program{seed}")
    sys.modules["unseen"] = new_unseen()
    importlib.invalidate_caches()
    with contextlib.redirect_stdout(io.StringIO()) as output:
        try:
            importlib.import_module(f"main{seed}")
        except Exception as error:
            print(repr(error))
    for name in set(sys.modules) - modules:
        del sys.modules[name]
    sys.path[:] = path
    shutil.rmtree(f"program{seed}")
    return output.getvalue()


def find_fault(program, entries, edited):
    before = run(program.seed, program.all_files())
    assert "Error" not in before, f"program {program.seed} is wrong as it was drawn: {before}"
    if before != run(program.seed, edited):
        return "changed its results"

    found = [
        Expected(each.name, each.verdict, int(re.search(r"inside (\d+) loop", each.details)[1]))
        for each in entries
    ]
    expected = program.ranking()
    if program.hiding:  # What hides one list may hide others too, so those may be kept.
        kept = {each.name for each in found if each.verdict == advising.KEPT}
        expected = [e._replace(verdict=advising.KEPT) if e.name in kept else e for e in expected]
    if found != expected:
        return f"was told {found}, and not {expected}"


def check(programs):
    """Gives the programs to the adviser together, and returns how often each verdict came."""
    files = {name: source for each in programs for name, source in each.all_files().items()}
    entries, edited = advising.take_advice(files)
    by_folder = collections.defaultdict(list)
    for entry in entries:
        by_folder[entry.file.partition("/")[0]].append(entry)
    for program in programs:
        own = {name: edited[name] for name in program.all_files()}
        if fault := find_fault(program, by_folder[f"program{program.seed}"], own):
            listing = "\n".join(f"# {name}\n{source}" for name, source in own.items())
            sys.exit(f"Program {program.seed} {fault}. With its edits, it's:\n\n{listing}")
    return collections.Counter(entry.verdict for entry in entries)


def main():
    first, count = map(int, sys.argv[1:] or [0, 500])
    batches = collections.defaultdict(list)
    for program in map(Program, range(first, first + count)):
        # Reflection on modules hides the lists of every program that's given with it.
        reflection = re.findall("import_module|sys.modules", str(program.hiding))
        batches[frozenset(reflection)].append(program)

    counts = sum(map(check, batches.values()), collections.Counter())
    print(counts)
    for verdict, _, _ in KINDS[:-1]:
        assert counts[verdict] >= count // 10, f"too few lists were told to {verdict}"


main()
