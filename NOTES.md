# Notes

## Open questions
- **Which code can the command see?** The files that it's given, taken as the whole program, and
  Python's builtins. A script that wasn't given could import a list or a helper, and its uses would be
  missed. A function that nothing calls, and a name in `__all__`, do count as used by unseen code.
- **What if the source doesn't show whether the items can be hashed?** It seldom does, so refusing
  would leave almost no advice. Items that look unhashable are never hashed. Otherwise the advice
  states the assumption, and if that's wrong, Python raises a TypeError and gives no wrong result.
- **Can unseen code change a record's key?** The advice for a lookup says that it assumes not. If that's
  wrong, a lookup can silently miss. It also assumes that every item has the key.
- **May a list that goes to unseen code have a companion index?** Yes, if it only goes there after its
  last slow scan. It's still a plain list.
- **What if a script uses its list while that's still None?** It fails before and after the edits. But
  a lookup by key, or a `+=`, may then raise an AttributeError where it raised a TypeError, which
  falls short of rule 1 for a script that catches that.

## Rules that must always hold
1. After I make the edits, my script gives the same results.
2. A list whose order or duplicates can be observed is never replaced by a set.
3. A lookup that found the first match still finds the first.
4. A list that's passed to code that the command can't see keeps its type.
5. No use of a list is missed, whatever name or helper function it goes through.
6. The most deeply nested scans come first.
7. My scripts are never run or changed by the command.
8. A list that my script keeps scanning, in a way that the adviser recognizes, is never listed as
   having no repeated scan.

## Other rules
- The same results means the same output and the same types of exception. A deque words its errors
  differently, and the order within a script's own sets may differ, as Python allows.
- Only one thread is taken to use a list, and operators and properties are taken to change nothing.
- A scan is slow if it can run many times on the same list, wherever that list is made. That takes a
  loop, recursion or unseen callers, so a few calls in a row don't count. A list with no slow scan is
  left alone.
- A scan's depth counts the loops around it and around the deepest chain of calls to it. Recursion
  counts as one, and so does a lambda that's passed to a call. Ties are in the order of the source.
- Lists that meet in one variable or parameter are decided together.
- A list isn't followed into an attribute, another container, a method or a decorated function. That
  counts as unseen code, and so does all of the standard library, including `json.dump`.
- `eval`, `exec`, `locals`, `globals`, `import *`, `sys.modules` and the like put the variables that
  they can reach among those that unseen code may use.
- A list is what a display, a comprehension, `list`, `sorted`, `split`, `splitlines` or `readlines`
  makes, or a slice, copy or sum of those. Any other value, such as `json.load`'s, is never replaced.
- A key isn't indexed if any given script may assign a field of that name, other than as an `__init__`
  sets up its object.
- An import is looked for in the importer's folder, and then in those above it.
- In a folder, it reads every .py file, apart from hidden files and those in hidden folders.
- If any script can't be read or parsed, there's no advice, since that script might use the lists.
- `--diff` exits with 1 if a file that it would edit isn't UTF-8. The report still has the edits.
