#!/usr/bin/env python3
"""Makes an object with its own equality in each way, and takes it by random routes to a scan.

It's an item, a key or the sought value there, and the program has to give the same results once
it's patched. Plain text that takes the same route, beside it, has to cost its list no advice. To
search further, pass the first seed and the number of programs.
"""
import random
import re
import sys

import advising
from programs import check
from running import output_of

HEADING = """
import collections, copy, dataclasses, functools, heapq, itertools, operator, types, typing
class Base(str):
    @classmethod
    def parse(cls, text): return cls(text.strip())
    @classmethod
    def parse_all(cls, texts): return list(map(cls, texts))
class Doi(Base):
    def __eq__(self, other): return self.lower() == other.lower()
    def __hash__(self): return hash(self.lower())
    @staticmethod
    def of(text): return Doi(text)
    def again(self): return type(self)(self)
    def __neg__(self): return self.__class__(self)
Alias = Doi
class Sub(Alias): pass
"""
MAKERS = [
    "Doi('abc')", "Doi.parse('abc')", "Doi.of('abc')", "Alias('abc')", "Sub('abc')", "-Doi('abc')",
    "Doi('abc').again()", "Doi.parse_all(['abc'])[0]", "next(map(Doi, ['abc']))",
    "next(map(Doi.parse, ['abc']))", "(lambda text: Doi(text))('abc')", "{'doi': Doi}['doi']('abc')",
    "functools.partial(Doi, 'abc')()", "[Doi('abc')][0].again()", "getattr(Doi, 'of')('abc')",
]

# Each takes the value in OLD to NEW. Names that end in N are its own. These also take the plain
# text in WAS to NOW, and keep the two apart.
APART = [
    "NEW = OLD; NOW = WAS",
    "[NEW] = [OLD]; [NOW] = [WAS]",
    "for NEW, NOW in [(OLD, WAS)]: pass",
    "for NEW, NOW in zip([OLD], sorted([WAS])): pass",
    "for (NOW, (_, NEW)) in [(WAS, each) for each in enumerate([OLD])]: pass",
    "for NEW, NOW in {OLD: WAS}.items(): pass",
    "for NOW, NEW in {WAS: OLD for _ in 'a'}.items(): pass",
    "rowN = {'doi': OLD, 'year': WAS}; NEW = rowN['doi']; NOW = rowN.get('year')",
    "rowN = {**dict(doi=OLD), 'year': WAS}; NEW = rowN.pop('doi'); NOW = rowN['year']",
    "rowsN = [{'year': WAS}]\nfor rowN in rowsN: rowN['doi'] = OLD\n"
    "NEW = rowsN[0]['doi']; NOW = rowsN[-1]['year']",
    "byN = {}; byN.setdefault(WAS, []).append(OLD)\nfor NOW in byN: NEW = byN[NOW][0]",
    "byN = collections.defaultdict(list); byN[WAS] += [OLD]\n[[NEW]] = byN.values(); [NOW] = byN",
    "xsN = collections.deque(); xsN.extend([OLD] + []); NEW = xsN.popleft(); NOW = str(NEW)",
    "xsN = [0]; xsN[0] = OLD; *restN, = xsN[:]; NEW = max(restN); NOW = WAS.lower()",
    "def eachN(a, b): yield a, b\ndef allN(a, b): yield from eachN(a, b)\n[(NEW, NOW)] = allN(OLD, WAS)",
    "class PaperN:\n    def __init__(self, doi, year): self.doi = doi; self.year = year\n"
    "for paperN in [PaperN(OLD, WAS)]: NEW = paperN.doi; NOW = paperN.year",
    "class PaperN:\n    def __init__(self, doi): self.doi = doi\n"
    "class RefN:\n    def __init__(self, doi): self.doi = doi\n"
    "NEW = [PaperN(OLD)][0].doi; NOW = [RefN(WAS)][0].doi",
    "class PaperN:\n    @property\n    def doi(self): return OLD\n    def year(self): return WAS\n"
    "class SubN(PaperN): pass\nfor paperN in [SubN()]: NEW = paperN.doi; NOW = paperN.year()",
    "@dataclasses.dataclass\nclass RowN:\n    doi: str\n    year: str\n"
    "for rowN in [RowN(OLD, year=WAS)]: NEW = rowN.doi; NOW = rowN.year",
    "boxN = types.SimpleNamespace(year=WAS); boxN.doi = OLD; NEW = boxN.doi; NOW = boxN.year",
]
OTHERS = [
    "NEW = copy.deepcopy(OLD)",
    "[NEW] = map(operator.itemgetter('doi'), [{'doi': OLD}])",
    "class PaperN:\n    doi = OLD\n[NEW] = map(operator.attrgetter('doi'), [PaperN()])",
    "class PaperN:\n    doi = OLD\nNEW = getattr(copy.copy(PaperN()), 'doi')",
    "NEW = next(itertools.chain([], {OLD}))",
    "NEW = collections.Counter([OLD]).most_common()[0][0]",
    "NEW = dict(zip(['doi'], [OLD]))['doi']",
    "NEW = collections.namedtuple('Row', 'doi')(OLD).doi",
    "class RowN(typing.NamedTuple):\n    doi: str\nNEW = RowN(OLD).doi",
    "heapN = []; heapq.heappush(heapN, OLD); NEW = heapq.heappop(heapN)",
    "def firstN(*values): return values[0]\nNEW = firstN(OLD)",
    "def firstN(**values): return values['a']\nNEW = firstN(a=OLD)",
    "def asN(f): return lambda: OLD\n@asN\ndef loadN(): pass\nNEW = loadN()",
    "def pairN(a): return 0, a\nbothN = pairN(OLD); NEW = bothN[1]",
    "match [OLD]:\n    case [NEW]: pass",
    "with contextlib.nullcontext(OLD) as NEW: pass",
    "class BagN:\n    def __iter__(self): yield OLD\n[NEW] = BagN()",
    "class BagN:\n    def __getitem__(self, at): return [OLD][at]\nNEW = BagN()[0]",
    "class BagN:\n    def __call__(self): return [OLD]\n[NEW] = BagN()()",
    "class BagN:\n    @functools.cached_property\n    def doi(self): return OLD\nNEW = BagN().doi",
    "class PaperN:\n    def __init__(self, doi): self.doi = doi\n[NEW] = [p.doi for p in map(PaperN, [OLD])]",
    "@dataclasses.dataclass\nclass RowN:\n    doi: str\n[NEW] = [p.doi for p in map(RowN, [OLD])]",
    "allN = []\nclass PaperN:\n    def __init__(self, doi): self.doi = doi; allN.append(self)\n"
    "PaperN(OLD); NEW = allN[0].doi",
]

# Each prints True as it stands, and False if the object in OLD is hashed.
TWICE = "for _ in 1, 2: print"
SCANS = [
    f"ids = ['ABC']\n{TWICE}(OLD in ids)",
    f"ids = [OLD]\n{TWICE}('ABC' in ids)",
    f"ids = list([OLD]); print(ids)\n{TWICE}('ABC' in ids)",
    f"ids = []; ids.insert(0, OLD)\n{TWICE}(ids.count('ABC'))",
    f"ids = ['ABC']\n{TWICE}(ids.count(OLD))",
    f"ids = [('ABC', 1)]\n{TWICE}((OLD, 1) in ids)",
    f"rows = [{{'key': OLD}}]\n{TWICE}(any(row['key'] == 'ABC' for row in rows))",
    f"rows = [{{'key': 'ABC'}}]\n{TWICE}(any(row['key'] == OLD for row in rows))",
    "class Record:\n    def __init__(self, key): self.key = key\n"
    f"rows = [Record(OLD)]\n{TWICE}(any(row.key == 'ABC' for row in rows))",
    "@dataclasses.dataclass(frozen=True)\nclass Key:\n    doi: str\n"
    f"ids = [Key('ABC')]\n{TWICE}(Key(OLD) in ids)",
    f"ids = ['ABC']\n@functools.cache\ndef has(doi): return doi in ids\n{TWICE}(has(OLD))",
    "ids = ['ABC']\nprint(*filter(lambda doi: doi in ids, [OLD]))",
    "ids = ['ABC']\ndef has(doi): return doi in ids\nprint(*itertools.takewhile(has, [OLD]))",
    "ids = ['ABC']\nprint(sorted(['a', OLD], key=lambda doi: -ids.count(doi)))",
    f"ids = ['ABC']\nclass Index:\n    def has(self, doi): return doi in ids\n{TWICE}([Index()][0].has(OLD))",
    f"ids = ['ABC']\nclass Index:\n    def __contains__(self, doi): return doi in ids\n{TWICE}(OLD in Index())",
    "ids = ['ABC']\ndef given(f): return lambda: f(OLD)\n"
    f"@given\ndef has(doi): return doi in ids\n{TWICE}(has())",
]


def make_program(rng):
    lines = ["import contextlib", HEADING, f"doi_0 = {rng.choice(MAKERS)}; year_0 = 'abc'"]
    steps = rng.randrange(4)
    for at in range(steps):
        step = rng.choice(APART + [f"NOW = WAS\n{each}" for each in OTHERS])
        step = re.sub(r"(?<=[a-z])N\b", f"_{at}", step)
        names = {"OLD": f"doi_{at}", "NEW": f"doi_{at + 1}", "WAS": f"year_{at}", "NOW": f"year_{at + 1}"}
        lines.append(re.sub("|".join(names), lambda word: names[word[0]], step))
    lines.append(rng.choice(SCANS).replace("OLD", f"doi_{steps}"))
    lines.append(f"years = ['abc']\n{TWICE}(year_{steps} in years)\n")
    return "\n".join(lines)


def check_seeds(seeds):
    files = {f"seed_{seed}.py": make_program(random.Random(seed)) for seed in seeds}
    entries, edited = advising.take_advice(files)
    wrong = [
        name
        for name, source in files.items()
        if output_of(source, __name__="__main__") != output_of(edited[name], __name__="__main__")
    ]
    if wrong:
        name = min(wrong, key=lambda name: len(files[name]))
        sys.exit(f"{len(wrong)} of {len(seeds)} programs changed their results, as {name} did.\n{edited[name]}")

    kept = [each.file for each in entries if each.name == "years" and each.verdict != advising.SET]
    if kept:
        name = min(kept, key=lambda name: len(files[name]))
        sys.exit(f"{len(kept)} lists of plain text lost their advice, as in {name}.\n{files[name]}")


def main():
    # Thousands of these at once would be too tangled.
    first, count = map(int, sys.argv[1:] or [0, 2000])
    for start in range(first, first + count, 250):
        check_seeds(range(start, start + 250))

    # The class may come by an import that isn't followed, or import its own equality.
    scan = SCANS[0].replace("OLD", "doi")
    body = "def __eq__(self, other): return self.lower() == other.lower()\ndef __hash__(self): return 0"
    check(
        {"main.py": f"{start}\n{scan}", "jobs/dois.py": HEADING, "methods.py": body}
        for start in [
            "import jobs.dois\ndoi = jobs.dois.Doi('abc')",
            "try: from jobs.dois import Doi as Id\nexcept ImportError: Id = str\ndoi = Id.parse('abc')",
            "class Doi(str):\n    from methods import __eq__, __hash__\ndoi = Doi('abc')",
        ]
    )


main()
