# Reviews

## 2027-01-09, at 265406a
I ran about 90 small programs before and after `adviser --diff . | patch -p0`, aimed at guards, keys that change,
aliases, generators, dataclasses and reflection. I also tried 55 spellings and links with `--exclude`, odd line
ends, encodings and file names, files that are cut short, pipes, generated scripts of up to 300,000 lines, and
23 published packages. Apart from the known link below, `--exclude` never let an edit into an excluded script.

### Bugs, worst first
In all but 2 and 8, the right answer is advice that keeps the output, or none, by rule 1 of NOTES.md. No
assumption under README.md's "Limits" covers them, and the command gives no warning.

**1. A list or a helper that `mock.patch` replaces by name is edited anyway.** Both scripts are given.

    # cleanup.py
    retracted = ["a"]
    def keep(dois): return [d for d in dois if d not in retracted]
    def show(): print(retracted)

    # main.py
    from unittest import mock
    import cleanup
    with mock.patch("cleanup.retracted", ["b"]):
        print(cleanup.keep(["a", "b"]))

It prints `['a']`. The adviser adds `retracted_index`, and then it prints `['b']`. Where the advice is a set,
`mock.patch("cleanup.seen", [])` or `mock.patch("cleanup.load", return_value=["a"])` ends in an AttributeError at
`seen.add`. These also reach a list unnoticed, so that it becomes a set and the output changes:
- `doctest.DocTestSuite()`, with a docstring that shows the list.
- `"ext://__main__.SKIP"` in `logging.config.dictConfig`.
- `inspect.getclosurevars(has)`, where `has` scans its outer function's list.
- A library that isn't given, and that reads its caller's variables by name, as in `lib.query("len(ids)")`.

**2. Ordinary code takes minutes.** It should take seconds, as networkx's 580 files do (5 s).

| Command | Input | What it did |
|-|-|-|
| `adviser sympy/solvers` | SymPy 1.14.0: 44 files, 47,000 lines | stopped by me after 8 minutes, at 1.4 GB |
| `adviser sympy/polys` | 183 files, 107,000 lines | stopped by me after 8 minutes, at 1.5 GB |
| `adviser jedi` | Jedi 0.20.0: 84 files, 23,000 lines | 53 s |
| `adviser pydantic` | Pydantic 2.13.4: 105 files, 46,000 lines | 26 s |
| `adviser . --exclude vendor` | example/'s two scripts, and SymPy in vendor/ | stopped by me after 5 minutes, at 12 GB |

The last is what `--exclude` is for. With Jedi or Pydantic excluded instead, it takes under a second.

**3. A value with its own equality is sought in a set, unless its class is called right there.**

    class Doi(str):
        def __eq__(self, other): return self.lower() == other.lower()
        def __hash__(self): return hash(self.lower())
    retracted = ["10.1/ABC"]
    for doi in map(Doi, ["10.1/abc"]):
        print(doi in retracted)

It prints `True`. `retracted` becomes a set, and it prints `False`. The value can be hashed and never changes, so
the report's assumption holds. One from a class method, as in `Doi.parse(text) in ids`, goes wrong too. With
`Doi(doi) in retracted`, the list is rightly kept.

**4. An unseen object's operator is handed a list, or an object, that has been changed.** lib.py isn't given, and
`lib.out << index` prints `len(index.ids)`.

    import lib
    class Index:
        def __init__(self): self.ids = ["b", "a", "b"]
    index = Index()
    for doi in "ab": print(doi in index.ids)
    lib.out << index

It prints 3. `ids` becomes a set, and it prints 2, against rules 2 and 13. Likewise `lib.out + ids` is handed an
`IndexedList`, though SPEC.md says that a list that's passed to unseen code keeps its type.

**5. `+=` loses its items if its right side gives the variable a new list.**

    def next_page():
        global ids
        ids = []
        return ["b"]
    ids = ["a"]
    ids += next_page()
    for doi in "ab":
        print(doi in ids)

It prints `True` twice. The edit is `ids.update(next_page())`, and it prints `False` twice. So does
`self.ids += self.next_page()` in a class.

**6. A key that's written with an escape is garbled in a script that declares another encoding.**

    # coding: latin-1
    rows = [{"ann\xe9e": 2020}]
    for year in (2020, 2021):
        print(any(r.get("ann\xe9e") == year for r in rows))

It prints `True`, `False`. The patch writes `item.get('année')` in UTF-8, and it prints `False` twice. With
`coding: ascii`, the patched script has a SyntaxError.

**7. A class's list is missed when it's read through `mro()`.** With `tags = ["b", "a", "b"]` in class `A`,
which is scanned in a loop, and an object `b` of a subclass, `[len(c.tags) for c in type(b).mro()[:2]]` is
`[3, 3]`. `tags` becomes a set, and it's `[2, 2]`, against rule 2.

**8. `patch -p0` can't apply the patch for some file names,** though `--diff` exits with 0. That's a name that
begins with a space or `"`, that has a tab or a newline, or that isn't UTF-8. README.md offers the patch for `patch -p0`.

### For the owner to decide
README.md or NOTES.md allows each of these. I saw each, and it could hurt.
- **Should excluded code be able to cancel all of your advice?** One `exec("1")` in old/ keeps every global list,
  and one `os.environ.update({})` there stops your lookups by `row["doi"]` from being indexed. With pip in an
  excluded vendor/, example/ goes from "4 of 5 lists" to "0 of 5". An old copy of your script that passes its own
  list to your helper costs your list its set too.
- **Should a bad file in an excluded folder stop the command?** Python 2 does, with 1. So do a dangling `.py` link
  and one that leads out of the given folder, with 2. That last prints advice about package.stet.
- **Should a link in an excluded folder exclude your own script?** With `old/ln.py -> ../a.py`, `--exclude old`
  drops a.py from the report and the patch, and doesn't say so.
- **Is the known gap for links acceptable, given "No edit that I'm offered changes an excluded script"?** If
  old/ln.py leads out of old/, `--diff src/s.py old/ln.py old/sub/deep/d.py --exclude "$PWD/old"` has an edit to
  it. `patch` refuses that file, and applies the rest.
- **Should a set be offered for items that plainly can't be hashed?** It is for `row[:2]` of a `csv.reader`'s
  row, for the records in `json.loads(…)`, and for a plain dataclass that's made by a class method. The patched
  script stops with a TypeError. A dict by key also stops on a short row or a None that the search never reached.
- **Should the assumptions that fail silently be warned of where they apply?** A lookup missed after an unseen
  `normalize(row)`, after an item's hashed field changed, and on the result of an unseen `split`. A pickle that was
  saved before the edits loads with a list where the methods now call `add`, and raises an AttributeError.
- **Should a list be said to have "no scan" that repeats when the scan just isn't recognized?** That's the answer
  for a search through `enumerate`, one by a property, and `ids.index(doi, 1)`, each inside a loop.
- **Should an edit drop comments?** `ids = [` … `]` with only commented-out items becomes `ids = set()`.
