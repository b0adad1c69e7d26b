# Reviews
Since these were written, bugs 1 to 3 of the first and 1 and 6 of the second have been fixed, and the questions
for the owner have been settled as the program behaves. README.md lists the other bugs that can change results.

## 2027-01-09, at 265406a
I ran about 90 small programs before and after `adviser --diff . | patch -p0`, aimed at guards, keys that change,
aliases, generators, dataclasses and reflection. I also tried 55 spellings and links with `--exclude`, odd line
ends, encodings and file names, files that are cut short, pipes, generated scripts of up to 300,000 lines, and
23 published packages. Apart from the known link below, `--exclude` never let an edit into an excluded script.

### Bugs, worst first
In all but 2 and 8, the right answer is advice that keeps the output, or none, by rule 1 of NOTES.md. No
assumption under README.md's "Limits" covers them, and the command gives no warning.

**1. A list or a helper that `mock.patch` replaces by name is edited anyway.** Both scripts are given.

    # cleanup.py
    retracted = ["a"]
    def keep(dois): return [d for d in dois if d not in retracted]
    def show(): print(retracted)

    # main.py
    from unittest import mock
    import cleanup
    with mock.patch("cleanup.retracted", ["b"]):
        print(cleanup.keep(["a", "b"]))

It prints `['a']`. The adviser adds `retracted_index`, and then it prints `['b']`. Where the advice is a set,
`mock.patch("cleanup.seen", [])` or `mock.patch("cleanup.load", return_value=["a"])` ends in an AttributeError at
`seen.add`. These also reach a list unnoticed, so that it becomes a set and the output changes:
- `doctest.DocTestSuite()`, with a docstring that shows the list.
- `"ext://__main__.SKIP"` in `logging.config.dictConfig`.
- `inspect.getclosurevars(has)`, where `has` scans its outer function's list.
- A library that isn't given, and that reads its caller's variables by name, as in `lib.query("len(ids)")`.

**2. Ordinary code takes minutes.** It should take seconds, as networkx's 580 files do (5 s).

| Command | Input | What it did |
|-|-|-|
| `adviser sympy/solvers` | SymPy 1.14.0: 44 files, 47,000 lines | stopped by me after 8 minutes, at 1.4 GB |
| `adviser sympy/polys` | 183 files, 107,000 lines | stopped by me after 8 minutes, at 1.5 GB |
| `adviser jedi` | Jedi 0.20.0: 84 files, 23,000 lines | 53 s |
| `adviser pydantic` | Pydantic 2.13.4: 105 files, 46,000 lines | 26 s |
| `adviser . --exclude vendor` | example/'s two scripts, and SymPy in vendor/ | stopped by me after 5 minutes, at 12 GB |

The last is what `--exclude` is for. With Jedi or Pydantic excluded instead, it takes under a second.

**3. A value with its own equality is sought in a set, unless its class is called right there.**

    class Doi(str):
        def __eq__(self, other): return self.lower() == other.lower()
        def __hash__(self): return hash(self.lower())
    retracted = ["10.1/ABC"]
    for doi in map(Doi, ["10.1/abc"]):
        print(doi in retracted)

It prints `True`. `retracted` becomes a set, and it prints `False`. The value can be hashed and never changes, so
the report's assumption holds. One from a class method, as in `Doi.parse(text) in ids`, goes wrong too. With
`Doi(doi) in retracted`, the list is rightly kept.

**4. An unseen object's operator is handed a list, or an object, that has been changed.** lib.py isn't given, and
`lib.out << index` prints `len(index.ids)`.

    import lib
    class Index:
        def __init__(self): self.ids = ["b", "a", "b"]
    index = Index()
    for doi in "ab": print(doi in index.ids)
    lib.out << index

It prints 3. `ids` becomes a set, and it prints 2, against rules 2 and 13. Likewise `lib.out + ids` is handed an
`IndexedList`, though SPEC.md says that a list that's passed to unseen code keeps its type.

**5. `+=` loses its items if its right side gives the variable a new list.**

    def next_page():
        global ids
        ids = []
        return ["b"]
    ids = ["a"]
    ids += next_page()
    for doi in "ab":
        print(doi in ids)

It prints `True` twice. The edit is `ids.update(next_page())`, and it prints `False` twice. So does
`self.ids += self.next_page()` in a class.

**6. A key that's written with an escape is garbled in a script that declares another encoding.**

    # coding: latin-1
    rows = [{"ann\xe9e": 2020}]
    for year in (2020, 2021):
        print(any(r.get("ann\xe9e") == year for r in rows))

It prints `True`, `False`. The patch writes `item.get('année')` in UTF-8, and it prints `False` twice. With
`coding: ascii`, the patched script has a SyntaxError.

**7. A class's list is missed when it's read through `mro()`.** With `tags = ["b", "a", "b"]` in class `A`,
which is scanned in a loop, and an object `b` of a subclass, `[len(c.tags) for c in type(b).mro()[:2]]` is
`[3, 3]`. `tags` becomes a set, and it's `[2, 2]`, against rule 2.

**8. `patch -p0` can't apply the patch for some file names,** though `--diff` exits with 0. That's a name that
begins with a space or `"`, that has a tab or a newline, or that isn't UTF-8. README.md offers the patch for `patch -p0`.

### For the owner to decide
README.md or NOTES.md allows each of these. I saw each, and it could hurt.
- **Should excluded code be able to cancel all of your advice?** One `exec("1")` in old/ keeps every global list,
  and one `os.environ.update({})` there stops your lookups by `row["doi"]` from being indexed. With pip in an
  excluded vendor/, example/ goes from "4 of 5 lists" to "0 of 5". An old copy of your script that passes its own
  list to your helper costs your list its set too.
- **Should a bad file in an excluded folder stop the command?** Python 2 does, with 1. So do a dangling `.py` link
  and one that leads out of the given folder, with 2. That last prints advice about package.stet.
- **Should a link in an excluded folder exclude your own script?** With `old/ln.py -> ../a.py`, `--exclude old`
  drops a.py from the report and the patch, and doesn't say so.
- **Is the known gap for links acceptable, given "No edit that I'm offered changes an excluded script"?** If
  old/ln.py leads out of old/, `--diff src/s.py old/ln.py old/sub/deep/d.py --exclude "$PWD/old"` has an edit to
  it. `patch` refuses that file, and applies the rest.
- **Should a set be offered for items that plainly can't be hashed?** It is for `row[:2]` of a `csv.reader`'s
  row, for the records in `json.loads(…)`, and for a plain dataclass that's made by a class method. The patched
  script stops with a TypeError. A dict by key also stops on a short row or a None that the search never reached.
- **Should the assumptions that fail silently be warned of where they apply?** A lookup missed after an unseen
  `normalize(row)`, after an item's hashed field changed, and on the result of an unseen `split`. A pickle that was
  saved before the edits loads with a list where the methods now call `add`, and raises an AttributeError.
- **Should a list be said to have "no scan" that repeats when the scan just isn't recognized?** That's the answer
  for a search through `enumerate`, one by a property, and `ids.index(doi, 1)`, each inside a loop.
- **Should an edit drop comments?** `ids = [` … `]` with only commented-out items becomes `ids = set()`.

## 2027-01-09, again, at 42b563f
The code hasn't changed since the review above, so its bugs still stand and aren't repeated here. I ran about 190
small programs before and after `adviser --diff . | patch -p0`, aimed at how a class gets its members, at what can
change a key or a list unnoticed, at ranking, and at rules 8 and 9 of NOTES.md.

These found no crash, bad patch or slow run:
- 2,789 real files, one at a time, from the standard library and published packages. All 181 patched files
  compile, and still do after a second round of advice. I didn't run them.
- 27 scripts of extreme shapes, such as a list of 100,000 items, 900 `elif`s and 200 levels of subclasses.
  The slowest took 5 s.

### Bugs, worst first
In 1 to 5 and 9, the right answer is advice that keeps the output, or none, by rule 1 of NOTES.md. Every script was
given, no assumption under README.md's "Limits" covers them, and the command gives no warning.

**1. A method or a list that's imported in a class's body is missed.**

    # saving.py
    def save(self): print(len(self.ids))

    # main.py
    class Index:
        from saving import save
        def __init__(self): self.ids = ["b", "a", "b"]
    index = Index()
    for doi in "ab": print(doi in index.ids)
    index.save()

It prints 3. `ids` becomes a set, and it prints 2, against rules 2 and 5. So does `len(Config.SKIP)`, if class
`Config` has `from settings import SKIP`, and `settings.SKIP` is scanned. An imported property or module is missed too.

**2. A property that your own helper makes is missed, both as a key and as a use.**

    def column(name): return property(lambda self: self.row[name])
    class Paper:
        doi = column("DOI")
        def __init__(self, row): self.row = row
    papers = [Paper({"DOI": "A"})]
    for p in papers: p.row["DOI"] = p.row["DOI"].lower()
    for doi in "ab": print(any(p.doi == doi for p in papers))

It prints `True`, `False`. `papers` gets an index by `doi`, and it prints `False` twice, against rule 3. NOTES.md
says that a key which a property works out isn't indexed. Likewise, with `size = count_of("ids")` in `Index` above,
where that returns `property(lambda self: len(getattr(self, name)))`, `index.size` goes from 3 to 2. So does a
method that a helper makes, if it's taken before it's called, as in `atexit.register(index.show)`.

**3. A key that `__init__` sets again is indexed, in a class that keeps one object for each identifier.**

    class Author:
        cache = {}
        def __new__(cls, orcid, name):
            if orcid not in cls.cache: cls.cache[orcid] = super().__new__(cls)
            return cls.cache[orcid]
        def __init__(self, orcid, name): self.name = name
    authors = [Author(1, "J. Doe")]
    Author(1, "Jane Doe")
    for name in ("Jane Doe", "J. Doe"): print(any(a.name == name for a in authors))

It prints `True`, `False`. `authors` becomes a dict by name, and it prints `False` twice, against rule 3.

**4. A list is followed into the wrong field of a dataclass.**

    from dataclasses import dataclass
    from typing import ClassVar
    @dataclass
    class Source:
        name: str
        ids: list
    @dataclass
    class Crossref(Source):
        name: ClassVar[str] = "crossref"
    ids = ["b", "a", "b"]
    for d in "ab": print(d in ids)
    print(len(Crossref(ids).ids))

It prints 3. `ids` becomes a set, and it prints 2, against rule 2. The same happens after a field whose type is
named like `ClassVariant`, with `ClassVar as CV`, and where one side of a diamond gives a field `init=False`.

**5. A change to a list is missed if it comes from an import inside a helper.**

    # registry.py
    ids = []

    # plugin.py
    from registry import ids
    d = "z"
    if d not in ids: ids.append(d)

    # main.py
    from registry import ids
    def load_plugin():
        import plugin
    for d in "za":
        if d not in ids:
            load_plugin()
            ids.append(d)
    print(len(ids))

It prints 3. `ids` becomes a set, and it prints 2, against rule 2. If `load_plugin()` is called in `for d in ids:`,
the advice is a dict, and the loop stops with a RuntimeError. Duplicates are also lost where the test is
`d not in ids and d in feed`, and the generator `feed` appends `d`, or `d not in ids and table[d]`, and a
`defaultdict`'s factory does.

**6. A record's list that's scanned in a loop is said to have no repeated scan.**

    class Paper:
        def __init__(self, refs): self.refs = list(refs)
    papers = [Paper("ab")]
    for paper in papers:
        for doi in "abc": print(doi in paper.refs)

`refs` is listed under "no scan was found to repeat on them". By rule 8 it should have an entry, which by README.md
says that it's kept and names line 3. This is about the most usual way to hold a paper's references.

**7. Recursion wipes out the loops that lead to a scan, so the deepest scan isn't first.**

    known, seen = ["a"], ["b"]
    def crawl(pages):
        for page in pages:
            for part in page:
                for doi in part: visit(doi)
    def visit(doi):
        if doi in known: crawl([])
    crawl([["ab"]])
    for a in "ab":
        for b in "ab": print(b in seen)

`known` is ranked second, "inside 1 loop". With `pass` for `crawl([])`, it's first, "inside 3 loops". By rule 6 and
NOTES.md's rule on depth, it should still be first, with at least those three.

**8. An index is offered for a list that's remade from its own items between scans,** against rule 9.

    def logged(f): return f
    @logged
    def tidy(): return sorted(ids)
    ids = [f"10.1/{n}" for n in range(20000)]
    for n in range(2000):
        if f"10.2/{n}" not in ids:
            ids.append(f"10.2/{n}")
            ids = list(tidy())
    print(ids[:2])

It takes 1.5 s, and 3.7 s with the index. Without the decorator, the list is rightly kept. An index is also offered
if `tidy` is a lambda, or if the items pass through `groups.setdefault(key, []).append(each)`, `heapq.heappush`,
`bisect.insort`, a `match` or a `with`.

**9. Rarer spellings.**
- With `last = deque("a", maxlen=1)`, a `last.append(doi)` between `if last[0] not in seen:` and
  `seen.append(last[0])` is missed. `seen` becomes a set, and `len(seen)` falls from 2 to 1.
- A builtin is taken for your def of its name where that def hasn't run, as under an `if`. With such a
  `def sorted`, `sorted(ids)` loses its duplicates.
- `ids += Batch()`, where `Batch` only has `__radd__`, becomes `ids.update(Batch())`, which is a TypeError.
- An annotation `List[str] | "None"` becomes `set[str] | "None"`, which is a TypeError.
- If a script begins with a decorator whose `@(` is on a line of its own, an import goes inside that: SyntaxError.

Two of the earlier bugs reach further than they say. Bug 3 also affects a key, as in `row["doi"] == doi` where the
row holds a `Doi`. Bug 4 also affects `index in lib.box`, and your own object if it came out of a list.

### For the owner to decide
README.md or NOTES.md allows each of these. I saw each, and it could hurt.
- **Should a script that's passed over in a folder be named, as a link is?** One with no `.py`, such as `nightly`
  with `#!/usr/bin/env python3`, or one in `.ci/`, isn't read, and nothing is said. Its `len(cleanup.retracted)`
  went from 3 to 2.
- **Should a list that's only used under `except TypeError:` become a set?** That's the usual fallback for items
  that can't be hashed, so the patch fails whenever it's needed. more-itertools has one, and gets this advice.
- **Should more of the usual slow scans be recognized, or at least listed in README.md as missed?** These are all
  said to have no repeated scan: `sorted(dois, key=order.index)`, `max(xs, key=xs.count)`,
  `for doi, n in rows: if doi == d`, `rows[i]["doi"] == d`, `row[KEY] == d`, `filter(lambda r: r["doi"] == d, rows)`
  and `del todo[:1]`. A list from `json.loads` or `header, *ids = …` that's only scanned isn't mentioned at all.
- **Should the loops around a decorated helper's calls count?** A scan in an `@lru_cache` helper that's called
  inside three loops is ranked as inside none.
- **Should an index be offered if the list is reordered in the outer loop?** With one turn of the inner loop for
  each `reverse()`, a script went from 0.1 s to 2.5 s.
- **Should `ids.index(doi)` count as sped up if the item is usually missing?** The edit still scans for those.
- **Should the command advise on its own edits?** After `first_position` is patched in, a second run says that the
  list can still be faster, and adds an `IndexedList` on top of the index.
