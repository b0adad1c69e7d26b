# Notes

## Open questions
None.

## Rules that must always hold
1. After I make the edits, my scripts and their tests give the same results.
2. A list whose order or duplicates can be observed is never replaced by a set.
3. A lookup that found the first match still finds the first.
4. A list that's passed to code that the command can't see keeps its type.
5. No use of a list is missed, whatever name, attribute, helper function or method it goes through.
6. The most deeply nested scans come first.
7. My scripts are never run or changed by the command.
8. A list that my script keeps scanning, in a way that the adviser recognizes, is never listed as
   having no repeated scan.
9. I'm never offered an index for a list that, once scanned, can be sorted, reversed or remade from
   its own items before that scan's innermost loop scans it again.
10. I'm never offered an index for a list that's sure to be emptied at every turn of the innermost loop
    of each of its slow scans.
11. If a linked folder is skipped, or an import of one of my scripts isn't followed, I'm told.
12. Making one list's edits as the report shows them gives a script that works as before, unless an edited
    line has a raw control character.
13. An object that unseen code can reach has just the attributes that it had before, with the same types.
14. An attribute of an unseen object is never edited.
15. No edit that I'm offered changes an excluded script.
16. Without `--exclude`, every report and patch is as it was before there was such an option.

## Other rules
- The command sees Python's builtins and the files that it's given, taken as the whole program. A
  function or a method that nothing calls, those that only call each other, and a name in `__all__`, count
  as used by unseen code. Such a method only puts its object out of sight if it hands it on or returns it.
- Items that look unhashable are never hashed. An object with its own equality counts as one, and so does a
  tuple or a dataclass that holds it. What `str`, an f-string or `lower()` makes of it is ordinary.
- If unseen code that's given such an object is named like a class, as a named tuple is, its result's
  attributes count as such objects too.
- Unseen code may change an object during a call that's handed it, as `normalize(row)` is. Such a call
  between `row["doi"] not in ids` and the append means that there may be duplicates. One in a search for
  `row["doi"]` rules out an index, unless it's in a `for` that always ends at its first match.
- A list that goes to unseen code may have an index beside it, if it only goes there after its last
  slow scan. Methods and helpers may do the filling, scanning and saving of an attribute or a global, if one
  function's calls, or one script's top level, show that order. If a save may come first, the list is kept.
  Saving one object costs its class the index even if only another is scanned afterwards, unless each is
  made afresh for its turn or call.
- An index beside an attribute is a new attribute, under a name that no script uses for one. In a dataclass
  it's a field that isn't passed, shown or compared. An object with `__slots__`, or a frozen one, gets none.
- A scan is slow if it can run many times on the same list, wherever that list is made. That takes a
  loop, recursion or unseen callers, so a few calls in a row don't count. A list with no slow scan is
  left alone.
- A scan of a sum, a slice, a `copy()`, a `list(…)`, a `sorted(…)` or a `[*xs]`, written right there, counts for
  each list in it. One of an unknown object's attribute, property or method's result counts for each list that an
  out-of-sight class has, or an unknown object is given, under that name. Such scans rank a list, and change no edit.
- A scan's depth counts the loops around it and around the deepest chain of calls to it. Recursion
  counts as one, and so does a lambda that's passed to a call. Ties are in the order of the source,
  by where each list first appears under any name, such as a helper's parameter.
- Recursion, and a lambda that's passed to a call, can be a scan's innermost loop. If a loop is a
  generator's or a lambda, the loop that reads from it runs between its scans.
- A method runs where it's called, and a call that may reach several counts for each. An object that's made
  afresh at each turn has fresh lists.
- A callback, a property or a special method may run during any loop, unless that loop only runs as part of
  it. So may a generator function or a coroutine. The loops around its uses don't add to its scans' depth.
- A list is remade from its own items if the list that takes its place is built from them, by way of
  any other values, or if it's emptied or made anew and then filled with them. `+=` doesn't remake it,
  and nor does loading it by one of its items, as in `todo = list(cites(todo.pop()))`.
- A list is emptied by `clear()`, or by a `while xs:` with no `break` or `return`, in the loop or in a
  helper or a method that it calls. If a call may reach several, each has to empty it. A callback, a special
  method or a generator isn't sure to run. Nor is what an exception could skip, in a `try` or in a `with`
  other than `with open(…)`, unless `clear()` comes first there.
- A list has to be emptied in the loop of each slow scan, even a `pop(0)` or a `remove`, to lose its index.
  It keeps it if it's emptied and scanned under the same condition.
- A turn that `continue`s before the list is emptied makes that conditional, and one that leaves the loop
  doesn't. Lists that are decided together each have to be emptied.
- A list that could get no index anyway, as after `del xs[:]`, is kept for that reason.
- If a loop can give a variable one new list after another without reaching a scan, or a loop that
  scans, the index beside it is a `LazyIndex`, which is only filled by a lookup. A list that's written
  out item by item, such as `[start]`, doesn't count.
- A list or a deque that counts its items only starts to at its first scan.
- Lists that meet in one variable or parameter are decided together. A sort or a remake of one can
  rule out an index for all of them.
- A list is followed through the attributes, constructors, methods and property getters of my own classes.
  It isn't followed into another container, an unseen object, a decorated function, a property's setter or a
  special method's parameters. That counts as unseen code, and so does all of the standard library.
- All objects of a class are decided together, and so are two classes if one expression may be an object of
  either. A method's `self` may be of any subclass. If an expression may also be an object from unseen code,
  the class's lists keep their type, as within reach of unseen code at the first such expression.
- An import in a class's body counts as assigning that value there.
- Showing or comparing a dataclass does the same to the fields that its generated methods use.
- An object is out of sight if it or its class is passed to unseen code, put in a container or held by an
  object that's out of sight, or if reflection may reach its attributes. So is one whose class has an unseen
  base, a metaclass or a decorator other than `dataclass`, or isn't made by any script, even as a subclass.
  Its lists keep their type, and its methods count as handed to unseen code. That goes for a class that's
  only used for its static or class methods too.
- Handing over a bound method, as in `pool.map(index.has, dois)`, puts its object out of sight. `map`,
  `filter` and a sort's `key` don't.
- `isinstance`, `type` and `str.format` leave an object in sight, unless a format reads an attribute. A
  `__new__` or a `__getattr__` puts it out of sight, and so does a function or a descriptor that's assigned
  to its class. So does being an index or an item, as in `table[index]` or `self[key] = index`.
- The line that's given is the first that puts the object, or one that holds it, out of sight. If there's
  none, since no script makes one, it's the class's.
- `eval`, `exec`, `locals`, `globals`, `import *`, `sys.modules` and the like put the variables that
  they can reach among those that unseen code may use. Whatever runs statements from a file or a
  string, as `exec`, `runpy`, `cProfile.run` and `doctest` do, can reach every script's globals.
- So can `timeit`, if its statement or setup might be text. A parameter, a method or a `partial` might be,
  and so might any name in a script with an `import *`, or one that reflection can assign.
- Literal text names something of mine if it's a script's module and then a global, as in `"jobs.cleanup.ids"`,
  `"cleanup:ids"` or `"ext://__main__.ids"`, where `__main__` may be any script. So does
  `patch.multiple("cleanup", ids=[])`. It counts as given to unseen code unless it's only printed, compared,
  opened, raised or used as an annotation, directly or by way of variables and helpers.
- Text that names a class, a method, or an object or its attribute puts that object out of sight. Text that
  names another variable of a class only reaches that variable.
- If text names a helper or a method, even as in `patch.object(cleanup, "load")`, a list that it returns, or
  is handed before the last scan, gets no index beside it.
- A list is what a display, a comprehension, `list`, `sorted`, `split`, `splitlines` or `readlines`
  makes, or a slice, copy or sum of those. Any other value, such as `json.load`'s, is never replaced.
- A key isn't indexed if any given script may assign a field of that name, other than as an `__init__`
  sets up its object, or if a class works such fields out, by a property, `__getattr__` or the like.
  Nor is a position, as in `row[0]`, if the list's rows are seen to be appended to.
- An import is looked for in the importer's folder, and then in those above it. A package is a folder that
  an import names, or that has a relative import in it. An absolute import that's found inside a package
  is only followed if all of these hold, and otherwise each script of that name counts as used by unseen code:
  - It's of a .py file in the importer's own folder.
  - No other given script or standard module has that name, and no script uses `sys.path`.
  - The importer has no relative import, and no script imports it as part of a package. An `__init__.py`
    counts as imported so, as does each script in a package that has an `__all__` and is imported by `*`.
- An import that could mean two of the scripts, or one and a standard module, is only followed if it's
  found beside the importer or above its package, and no script uses `sys.path`.
- If the paths don't give a package's name, as when it's `.`, any import that isn't followed may mean
  that package.
- An import names a script if the script's path, as it was given or in full, ends with that module, or if
  the module is one name and then such a path as `scripts/util.py`. `import_module("util")` counts too.
  The line that's given is the statement's first.
- In a folder, it reads every .py file, apart from hidden files and those in hidden or linked folders.
- A skipped link is named on standard error if it leads to a folder, or out of the given folder, where
  the command can't look. It isn't if it's hidden or was given too. Giving its target isn't enough.
- A script that's given by several paths or links is one script. It goes by the first that isn't a link,
  and its imports are only followed if they mean the same from each.
- If any script can't be read or parsed, there's no advice, since that script might use the lists.
- A use that edits several lines says "(edit shown above)" if any of them was, and shows the rest.
- `--diff` exits with 1 if a file that it would edit isn't UTF-8. The report still has the edits.
- An excluded script is still read as part of the program. What it does to my lists counts, its scans rank
  them, and its imports and links get the usual warnings.
- If a list's advice would edit an excluded script, even just an annotation, it gets the best advice that
  wouldn't. If there's none, it's kept, and the report names the first use that the usual advice would edit there.
- A list that's made both in an excluded script and in one of mine is reported, at the first place in mine. A
  value such as `json.load`'s is made where it comes in. My parameter doesn't make an excluded script's list mine.
- A script is excluded if its file is at or below a PATH, or if a link by which it was found is.
- Each PATH that covers no script is named. That, and whether every script is excluded, is checked before
  any script is read.
- An excluded script that isn't Python stops the command too, with 1, since it might use my lists.
- A list that only excluded scripts make gets no edits, even if they'd all be in my scripts.
- A list of mine that meets an excluded script's, as in a helper that both are passed to, keeps its type.
