#!/bin/sh
# Runs the built program, $PROGRAM, on a script of 70,000 lines. One list goes through a chain of
# 10,000 helpers, each of which has a list of its own.
set -eu

awk 'BEGIN {
  for (n = 0; n < 10000; n++) {
    print "def step_" n "(rows, known):"
    print "    found = []"
    print "    for row in rows:"
    print "        if row in known and row not in found:"
    print "            found.append(row)"
    print "    step_" n + 1 "(rows, known)"
    print "    return found"
  }
  print "def step_10000(rows, known): save(rows)"
  print "step_0(load(), [1, 2])"
}' > large.py

"$PROGRAM" large.py > report
test "$(tail -n 1 report)" = '10,001 of 10,001 lists in 1 file can be faster.'

# One loop of 40,000 lines makes 10,000 lists on first need, and scans a fresh one 10,000 times.
awk 'BEGIN {
  print "for line in lines:"
  print "    words = line.split()"
  for (n = 0; n < 10000; n++) {
    print "    if is_first:"
    print "        kept_" n " = list(load())"
    print "    if line in kept_" n " and " n " in words:"
    print "        print(line)"
  }
}' > long.py

"$PROGRAM" long.py > report
test "$(tail -n 1 report)" = '10,000 of 10,001 lists in 1 file can be faster.'

# One loop sorts 10,000 lists, which all go to one helper, and remakes 10,000 more as it scans them.
awk 'BEGIN {
  print "def has(ids, line): return line in ids"
  for (n = 0; n < 10000; n++) print "sorted_" n ", grown_" n " = [], []"
  print "for line in lines:"
  for (n = 0; n < 10000; n++) {
    print "    if has(sorted_" n ", line): sorted_" n ".sort()"
    print "    if line in grown_" n ": grown_" n " = grown_" n " + [line]"
  }
}' > rebuilt.py

"$PROGRAM" rebuilt.py > report
test "$(grep -c 'An index could be rebuilt' report)" = 10001

# One loop empties 10,000 lists, which all go to one helper, and empties one more 10,000 times.
awk 'BEGIN {
  print "def has(ids, line): return ids.count(line)"
  print "refs = []"
  for (n = 0; n < 10000; n++) print "ids_" n " = []"
  print "for line in lines:"
  for (n = 0; n < 10000; n++) {
    print "    ids_" n ".clear(); has(ids_" n ", line)"
    print "    refs.clear(); refs.count(line)"
  }
}' > emptied.py

"$PROGRAM" emptied.py > report
test "$(grep -c 'An index could be rebuilt' report)" = 2

# One loop loads 10,000 lists by sums, and another scans them.
awk 'BEGIN {
  for (n = 0; n < 10000; n++) print "ids_" n " = []"
  print "for line in lines:"
  for (n = 0; n < 10000; n++) print "    ids_" n " = ids_" n " + [line]"
  print "for line in lines:"
  for (n = 0; n < 10000; n++) print "    ids_" n ".index(line)"
}' > loaded.py

"$PROGRAM" loaded.py > report
test "$(grep -c '_index = LazyIndex(' report)" = 20000

# A list comes from 30 helpers, each of which returns the next one's in two places.
awk 'BEGIN {
  for (n = 0; n < 30; n++) {
    print "def load_" n "(path):"
    print "    if path: return load_" n + 1 "(path)"
    print "    return load_" n + 1 "(default)"
  }
  print "def load_30(path): return list(path)"
  print "ids = load_0(name)"
  print "for doi in dois: ids.index(doi)"
}' > forks.py

timeout 60 "$PROGRAM" forks.py > report
grep -q '^1. .*: keep it, and add a companion index$' report

# 5,000 classes each save their list, and one more has 5,000 objects and a chain of 5,000 methods.
awk 'BEGIN {
  for (n = 0; n <= 5000; n++) {
    print "class Index" n ":"
    print "    def __init__(self): self.ids = []"
    print "    def save(self): dump(self.ids)"
    print "    def add_0(self, doi):"
    print "        if doi not in self.ids: self.ids.append(doi)"
  }
  for (n = 1; n <= 5000; n++) print "    def add_" n "(self, doi): self.add_" n - 1 "(doi)"
  for (n = 0; n < 5000; n++) {
    print "index_" n ", other_" n " = Index" n "(), Index5000()"
    print "for doi in dois: index_" n ".add_0(doi); other_" n ".add_5000(doi)"
  }
  for (n = 0; n < 5000; n++) print "index_" n ".save(); other_" n ".save()"
}' > classes.py

"$PROGRAM" classes.py > report
test "$(grep -c ': keep it, and add a companion index$' report)" = 5001

# Each of 40 classes holds two objects of the next, so there are too many ways to follow one by one.
awk 'BEGIN {
  for (n = 0; n < 40; n++) {
    print "class Tree" n ":"
    print "    def __init__(self): self.left = Tree" n + 1 "(); self.right = Tree" n + 1 "()"
    print "    def add(self, doi): self.left.add(doi); self.right.add(doi)"
    print "    def clear(self): self.left.clear(); self.right.clear()"
  }
  print "class Tree40:"
  print "    def __init__(self): self.ids = []"
  print "    def add(self, doi): self.ids.append(doi in self.ids)"
  print "    def clear(self): self.ids.clear()"
  print "tree = Tree0()"
  print "for doi in dois: tree.add(doi); tree.clear()"
}' > nested.py

timeout 60 "$PROGRAM" nested.py > report
grep -q '^1. .*: replace it with a set$' report

# Each of 3,000 scripts has a list that an excluded one appends to, and those are excluded one by one.
mkdir many
awk 'BEGIN {
  for (n = 0; n < 3000; n++) {
    own = "many/own_" n ".py"; theirs = "many/theirs_" n ".py"
    print "from theirs_" n " import add\nids = []\nwhile doi not in ids: add(ids, doi)" > own
    print "def add(ids, doi): ids.append(doi)\nsmall = []\nwhile a in small: pass" > theirs
    close(own); close(theirs)
  }
}'

"$PROGRAM" many $(printf ' --exclude %s' many/theirs_*.py) > report
test "$(grep -c ': make it a list that carries a companion index$' report)" = 3000
test "$(tail -n 1 report)" = '3,000 of 3,000 lists in 3,000 files can be faster.'
