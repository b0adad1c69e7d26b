#!/bin/sh
# Runs the built program, $PROGRAM, on real files. It starts in an empty folder.
set -eu

# A script is neither run nor changed.
echo 'open("was_run", "w")' > script.py
cp script.py original
"$PROGRAM" script.py > out
test ! -e was_run
cmp script.py original

code=0
"$PROGRAM" missing.py 2> err || code=$?
test "$code" = 2
grep -q 'no such file or folder' err
