# Notes

## Rules that must always hold
1. After I make the edits, my scripts and their tests give the same results. That holds for the patch, and for one
   list's edits as the report shows them, unless an edited line there has a raw control character.
2. A list whose order or duplicates can be observed is never replaced by a set.
3. A lookup that found the first match still finds the first.
4. A list that's passed to code that the command can't see keeps its type.
5. No use of a list is missed, whatever name, attribute, helper function or method it goes through.
6. The most deeply nested scans come first.
7. My scripts are never run or changed by the command.
8. A list that my script keeps scanning, in a way that the adviser recognizes, is never listed as
   having no repeated scan.
9. I'm never offered an index that would keep being rebuilt. That's for a list that, once scanned, can be sorted,
   reversed or remade from its own items before that scan's innermost loop scans it again, or one that's sure to
   be emptied at every turn of the innermost loop of each of its slow scans.
10. If a linked folder is skipped, or an import of one of my scripts isn't followed, I'm told.
11. An attribute of an unseen object is never edited, and an object of mine that unseen code can reach has just
    the attributes that it had before, with the same types.
12. No edit that I'm offered changes an excluded script.

## Other rules
These add to what SPEC.md and README.md say.

### What's a list, and who can reach it
- A list is what a display, a comprehension, `list`, `sorted`, `split`, `splitlines` or `readlines`
  makes, or a slice, copy or sum of those. Any other value, such as `json.load`'s, is never replaced.
- Lists that meet in one variable or parameter are decided together. A sort or a remake of one can
  rule out an index for all of them.
- Python's builtins count as seen. A function or a method that nothing calls, those that only call each other,
  and a name in `__all__`, count as used by unseen code.
- A list is followed through constructors and property getters too. Putting it in another container or an unseen
  object, or handing it to a decorated function, a setter or a special method, counts as giving it to
  unseen code.
- `eval`, `exec`, `locals`, `globals`, `import *`, `sys.modules` and the like put the variables that
  they can reach among those that unseen code may use. Whatever runs statements from a file or a
  string, as `runpy` and `cProfile.run` do, can reach every script's globals.
- Both `timeit`'s statement and its setup might be text. So might any name in a script with an `import *`, or one
  that reflection can assign.
- Literal text names something of mine if it's a script's module and then a global, as in `"jobs.cleanup.ids"`,
  `"cleanup:ids"` or `"ext://__main__.ids"`, where `__main__` may be any script. So does
  `patch.multiple("cleanup", ids=[])`. It counts as given to unseen code unless it's only printed, compared,
  opened, raised or used as an annotation, directly or by way of variables and helpers.
- If text names a helper or a method, even as in `patch.object(cleanup, "load")`, a list that it returns, or
  is handed before the last scan, gets no index beside it.

### Items and keys
- Items that look unhashable are never hashed. Nor is a tuple or a dataclass that holds an object with its own
  equality. What `str`, an f-string or `lower()` makes of such an object is ordinary.
- If unseen code that's given such an object is named like a class, as a named tuple is, its result's
  attributes count as such objects too.
- Unseen code may change an object during a call that's handed it, as `normalize(row)` is. Such a call
  between `row["doi"] not in ids` and the append means that there may be duplicates. One in a search for
  `row["doi"]` rules out an index, unless it's in a `for` that always ends at its first match.
- A key isn't indexed if any given script may assign a field of that name, other than as an `__init__`
  sets up its object, or if a class works such fields out, by a property, `__getattr__` or the like.
  Nor is a position, as in `row[0]`, if the list's rows are seen to be appended to.

### Slow scans, and their rank
- It takes a loop, recursion or unseen callers to make a scan slow, so a few calls in a row don't count. A list with
  no slow scan is left alone.
- A scan of a slice, a `copy()`, a `list(…)`, a `sorted(…)` or a `[*xs]`, written right there, counts as one of
  a copy. One of an unknown object's attribute, property or method's result counts for each list that an
  out-of-sight class has, or an unknown object is given, under that name. Such scans, and those of sums, rank a
  list and change no edit.
- A scan's depth counts the loops around it and around the deepest chain of calls to it. Recursion
  counts as one, and so does a lambda that's passed to a call. In a tie, a list first appears under any name,
  such as a helper's parameter.
- Recursion, and a lambda that's passed to a call, can be a scan's innermost loop. If a loop is a
  generator's or a lambda, the loop that reads from it runs between its scans.
- A method runs where it's called, and a call that may reach several counts for each.
- A callback, a property or a special method may run during any loop, unless that loop only runs as part of
  it. So may a generator function or a coroutine. The loops around its uses don't add to its scans' depth.

### Indexes
- A list is remade from its own items if the list that takes its place is built from them, by way of
  any other values, or if it's emptied or made anew and then filled with them. `+=` doesn't remake it,
  and nor does loading it by one of its items, as in `todo = list(cites(todo.pop()))`.
- A list is emptied by `clear()`, or by a `while xs:` with no `break` or `return`, in the loop or in a
  helper or a method that it calls. If a call may reach several, each has to empty it. Lists that are decided
  together each have to be emptied. What an exception could skip, in a `try` or in a `with` other than
  `with open(…)`, isn't sure to run, unless `clear()` comes first there.
- A list has to be emptied in the loop of each slow scan, even a `pop(0)` or a `remove`, to lose its index.
  It keeps it if it's emptied and scanned under the same condition. A turn that `continue`s before the list is
  emptied makes that conditional, and one that leaves the loop doesn't.
- A list that could get no index anyway, as after `del xs[:]`, is kept for that reason.
- If a loop can give a variable one new list after another without reaching a scan, or a loop that
  scans, the index beside it is a `LazyIndex`, which is only filled by a lookup. A list that's written
  out item by item, such as `[start]`, doesn't count.
- A list or a deque that counts its items only starts to at its first scan.
- Any way of going to unseen code counts as saving a list, and if that may come before its last slow scan, the
  list is kept. Saving one object costs its class the index even if only another is scanned afterwards, unless
  each is made afresh for its turn or call.
- An index beside an attribute has a name that no script uses for an attribute. In a dataclass it's a field that
  isn't passed, shown or compared.

### Classes
- A method's `self` may be of any subclass.
- An import in a class's body counts as assigning that value there.
- Showing or comparing a dataclass does the same to the fields that its generated methods use.
- These also put an object out of sight:
  - Its class has a `__new__` or a `__getattr__`, or is assigned a function or a descriptor.
  - It's an index or an item, as in `table[index]` or `self[key] = index`.
  - Text names it, its attribute, its class or a method. Text that names another variable of the class only
    reaches that variable.
  - A format reads its attribute, or a method that nothing calls hands it on or returns it.
- Otherwise `isinstance`, `type` and `str.format` leave it in sight, and so does giving its bound method to `map`,
  `filter` or a sort's `key`.
- The line that's given may be one that puts an object's holder out of sight. If no script makes such an object,
  it's the class's line. If an expression may also be an object from unseen code, it's the first such expression's.

### Files and imports
- A skipped link is named on standard error if it leads to a folder, or out of the given folder, where
  the command can't look. It isn't if it's hidden or was given too. Giving its target isn't enough.
- A script that's given by several paths or links is one script. It goes by the first that isn't a link,
  and its imports are only followed if they mean the same from each.
- An import is looked for in the importer's folder, and then in those above it. A package is a folder that
  an import names, or that has a relative import in it. An absolute import that's found inside a package
  is only followed if all of these hold, and otherwise each script of that name counts as used by unseen code:
  - It's of a .py file in the importer's own folder.
  - No other given script or standard module has that name, and no script uses `sys.path`.
  - The importer has no relative import, and no script imports it as part of a package. An `__init__.py`
    counts as imported so, as does each script in a package that has an `__all__` and is imported by `*`.
- An import that could mean two of the scripts, or one and a standard module, is only followed if it's
  found beside the importer or above its package, and no script uses `sys.path`.
- If the paths don't give a package's name, as when it's `.`, any import that isn't followed may mean
  that package.
- An import names a script if the script's path, as it was given or in full, ends with that module, or if
  the module is one name and then such a path as `scripts/util.py`. `import_module("util")` counts too.
  The line that's given is the statement's first.

### Excluding
- A script is excluded if a link by which it was found is at or below a PATH, even if its file isn't.
- Each PATH that covers no script is named. That, and whether every script is excluded, is checked before
  any script is read.
- Even an edit to an annotation in an excluded script rules a container out. If the list is then kept, the report
  names the first use that the usual advice would edit there.
- A list that's made both in an excluded script and in one of mine is reported, at the first place in mine. A
  value such as `json.load`'s is made where it comes in. My parameter doesn't make an excluded script's list mine.
- A list of mine that meets an excluded script's, as in a helper that both are passed to, keeps its type.

### The output
- A use that edits several lines says "(edit shown above)" if any of them was, and shows the rest.
- `--diff` exits with 1 if a file that it would edit isn't UTF-8. The report still has the edits.
