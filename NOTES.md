# Notes

## Open questions
- **Which code can the command see?** The files that it's given, taken as the whole program. A script
  that wasn't given could import a list or a helper, and its uses would be missed.
- **What if the source doesn't show whether the items can be hashed?** It seldom does, so refusing
  would leave almost no advice. Items that look unhashable are never hashed. Otherwise the advice
  states the assumption, and if that's wrong, Python raises a TypeError and gives no wrong result.

## Rules that must always hold
1. After I make the edits, my script gives the same results.
2. A list whose order or duplicates can be observed is never replaced by a set.
3. A lookup that found the first match still finds the first.
4. A list that's passed to code that the command can't see keeps its type.
5. No use of a list is missed, whatever name or helper function it goes through.
6. The most deeply nested scans come first.
7. My scripts are never run or changed by the command.
