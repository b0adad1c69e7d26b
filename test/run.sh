#!/bin/sh
# Runs the built program, $PROGRAM, on real files. It starts in an empty folder.
set -eu

# A script is neither run nor changed.
echo 'open("was_run", "w")' > script.py
cp script.py original
"$PROGRAM" script.py > out
test ! -e was_run
cmp script.py original

code=0
"$PROGRAM" missing.py 2> err || code=$?
test "$code" = 2
grep -q 'no such file or folder' err

# The example prints the same once it's patched, and then has no slow scan left.
cp -r "$(dirname "$0")/../example" .
python3 -B example/cleanup.py > before
"$PROGRAM" example | tail -n 1 | grep -qx '4 of 5 lists in 2 files can be faster.'
"$PROGRAM" --diff example > faster.patch
patch -p0 --silent < faster.patch
python3 -B example/cleanup.py > after
test -s before
cmp before after
"$PROGRAM" example > report
test "$(grep -c '^[0-9]*\. ' report)" = 0

# A script and a link to it are one script, so its list is seen to be printed.
mkdir job
printf 'from store import xs\nprint(xs)\n' > job/a.py
printf 'xs = []\nwhile a in xs: pass\n' > job/store_v2.py
ln -s store_v2.py job/store.py
"$PROGRAM" job > report
grep -q '^1. xs (job/store_v2.py:1): make it a list that carries' report
tail -n 1 report | grep -qx '1 of 1 list in 2 files can be faster.'

# A link that leads out of its folder can be read if it's named first.
ln -s ../script.py job/outside.py
"$PROGRAM" job/outside.py job | tail -n 1 | grep -qx '1 of 1 list in 3 files can be faster.'
