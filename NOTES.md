# Notes

## Open questions
- **Should a slow `pop(0)` or `remove` in another loop save an emptied list's index?** It does, since the
  list has to be emptied in the loop of *each* slow scan, though no index answers those two.
- **Should a list lose its index if it's emptied and scanned under the same condition,** as after
  `if not doi: continue`? It doesn't, since that isn't at every turn, so those edits can be slower.
- **Should the report show a control character that's written raw in an edited line?** It shows U+FFFD, so
  that a script can't control the terminal. Copying such a line breaks rule 12. The patch has it right.

## Rules that must always hold
1. After I make the edits, my script gives the same results.
2. A list whose order or duplicates can be observed is never replaced by a set.
3. A lookup that found the first match still finds the first.
4. A list that's passed to code that the command can't see keeps its type.
5. No use of a list is missed, whatever name or helper function it goes through.
6. The most deeply nested scans come first.
7. My scripts are never run or changed by the command.
8. A list that my script keeps scanning, in a way that the adviser recognizes, is never listed as
   having no repeated scan.
9. I'm never offered an index for a list that, once scanned, can be sorted, reversed or remade from
   its own items before that scan's innermost loop scans it again.
10. I'm never offered an index for a list that's sure to be emptied at every turn of the innermost loop
    of each of its slow scans.
11. If a linked folder is skipped, or an import of one of my scripts isn't followed, I'm told.
12. Making one list's edits as the report shows them gives a script that works as before.

## Other rules
- The command sees Python's builtins and the files that it's given, taken as the whole program. A
  function that nothing calls, functions that only call each other, and a name in `__all__`, count as
  used by unseen code.
- Items that look unhashable are never hashed.
- Unseen code may change an object during a call that's handed it, as `normalize(row)` is. Such a call
  between `row["doi"] not in ids` and the append means that there may be duplicates. One in a search for
  `row["doi"]` rules out an index, unless it's in a `for` that always ends at its first match.
- A list that goes to unseen code may have an index beside it, if it only goes there after its last
  slow scan.
- A scan is slow if it can run many times on the same list, wherever that list is made. That takes a
  loop, recursion or unseen callers, so a few calls in a row don't count. A list with no slow scan is
  left alone.
- A scan's depth counts the loops around it and around the deepest chain of calls to it. Recursion
  counts as one, and so does a lambda that's passed to a call. Ties are in the order of the source,
  by where each list first appears under any name, such as a helper's parameter.
- Recursion, and a lambda that's passed to a call, can be a scan's innermost loop. If a loop is a
  generator's or a lambda, the loop that reads from it runs between its scans.
- A method or a callback may run during any loop, unless that loop only runs as part of it. So may a
  generator function or a coroutine.
- A list is remade from its own items if the list that takes its place is built from them, by way of
  any other values, or if it's emptied or made anew and then filled with them. `+=` doesn't remake it,
  and nor does loading it by one of its items, as in `todo = list(cites(todo.pop()))`.
- A list is emptied by `clear()`, or by a `while xs:` with no `break` or `return`, in the loop or in a
  helper that it calls. A method, a callback or a generator isn't sure to run. Nor is what an exception
  could skip, in a `try` or in a `with` other than `with open(…)`, unless `clear()` comes first there.
- A turn that `continue`s before the list is emptied makes that conditional, and one that leaves the loop
  doesn't. Lists that are decided together each have to be emptied.
- A list that could get no index anyway, as after `del xs[:]`, is kept for that reason.
- If a loop can give a variable one new list after another without reaching a scan, or a loop that
  scans, the index beside it is a `LazyIndex`, which is only filled by a lookup. A list that's written
  out item by item, such as `[start]`, doesn't count.
- A list or a deque that counts its items only starts to at its first scan.
- Lists that meet in one variable or parameter are decided together. A sort or a remake of one can
  rule out an index for all of them.
- A list isn't followed into an attribute, another container, a method or a decorated function. That
  counts as unseen code, and so does all of the standard library, including `json.dump`.
- `eval`, `exec`, `locals`, `globals`, `import *`, `sys.modules` and the like put the variables that
  they can reach among those that unseen code may use. Whatever runs statements from a file or a
  string, as `exec`, `runpy`, `cProfile.run` and `doctest` do, can reach every script's globals.
- So can `timeit`, if its statement or setup might be text. A parameter, a method or a `partial` might be,
  and so might any name in a script with an `import *`, or one that reflection can assign.
- A list is what a display, a comprehension, `list`, `sorted`, `split`, `splitlines` or `readlines`
  makes, or a slice, copy or sum of those. Any other value, such as `json.load`'s, is never replaced.
- A key isn't indexed if any given script may assign a field of that name, other than as an `__init__`
  sets up its object, or if a class works such fields out, by a property, `__getattr__` or the like.
  Nor is a position, as in `row[0]`, if the list's rows are seen to be appended to.
- An import is looked for in the importer's folder, and then in those above it. A package is a folder that
  an import names, or that has a relative import in it. An absolute import that's found inside a package
  is only followed if all of these hold, and otherwise each script of that name counts as used by unseen code:
  - It's of a .py file in the importer's own folder.
  - No other given script or standard module has that name, and no script uses `sys.path`.
  - The importer has no relative import, and no script imports it as part of a package. An `__init__.py`
    counts as imported so, as does each script in a package that has an `__all__` and is imported by `*`.
- An import that could mean two of the scripts, or one and a standard module, is only followed if it's
  found beside the importer or above its package, and no script uses `sys.path`.
- If the paths don't give a package's name, as when it's `.`, any import that isn't followed may mean
  that package.
- An import names a script if the script's path, as it was given or in full, ends with that module, or if
  the module is one name and then such a path as `scripts/util.py`. `import_module("util")` counts too.
  The line that's given is the statement's first.
- In a folder, it reads every .py file, apart from hidden files and those in hidden or linked folders.
- A skipped link is named on standard error if it leads to a folder, or out of the given folder, where
  the command can't look. It isn't if it's hidden or was given too. Giving its target isn't enough.
- A script that's given by several paths or links is one script. It goes by the first that isn't a link,
  and its imports are only followed if they mean the same from each.
- If any script can't be read or parsed, there's no advice, since that script might use the lists.
- A use that edits several lines says "(edit shown above)" if any of them was, and shows the rest.
- `--diff` exits with 1 if a file that it would edit isn't UTF-8. The report still has the edits.
