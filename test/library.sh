#!/bin/sh
# Tidies libraries on a real disk, with links, a pipe and thousands of lamps.
set -eu

lamp() { printf 'TILT=%s\n1 -1 1 3 1 1 2 0 0 0 1 1 20\n0 45 90\n0\n500 400 0\n' "$1"; }

# Takes the exit code, each row's file and status, and then the command's arguments.
expect_rows() {
  expected="$1 $2"
  shift 2
  code=0
  "$PROGRAM" library "$@" > report 2> err || code=$?
  found="$code $(sed 1d report | cut -d, -f1,2 | paste -sd' ' -)"
  [ "$found" = "$expected" ] || { echo "$*: expected $expected, but got $found"; cat err; exit 1; }
}

mkdir -p lib/sub elsewhere out
lamp NONE | tee lib/a.ies lib/b.ies lib/sub/c.ies > elsewhere/d.ies
lamp linked.tlt > lib/tilted.ies
ln -s ../elsewhere lib/folder
ln -s ../elsewhere/d.ies lib/link.ies
ln -s ../elsewhere/d.ies lib/linked.tlt
mkfifo lib/pipe.ies
ln -s ../lib/b.ies out/b.ies
ln -s ../elsewhere out/sub
ln -s lib alias
ln -s lib/new dangling

for dest in lib alias/sub lib/./new lib/./new/./deep alias/new/deep dangling dangling/x . /; do
  expect_rows 2 '' lib "$dest"
  [ ! -s report ]
  grep -q 'DEST overlap: they' err
done

failed='b.ies,unwritable folder,unreadable link.ies,unreadable pipe.ies,unreadable'
failed="$failed sub/c.ies,unwritable tilted.ies,no-tilt"
expect_rows 3 "a.ies,planned $failed" lib out --dry-run
expect_rows 3 "a.ies,written $failed" -e 1 lib out
expect_rows 3 "a.ies,current $failed" alias out
"$PROGRAM" tidy lib/a.ies 2> err | cmp - out/a.ies
lamp NONE | cmp - lib/b.ies
[ "$(ls -A elsewhere)" = d.ies ]
[ ! -e lib/new ]

# DEST may be several folders deep, or a link, but not a file.
expect_rows 0 d.ies,written elsewhere new/deep/out
ln -s new/deep named
expect_rows 0 d.ies,written elsewhere named
expect_rows 3 d.ies,unwritable elsewhere out/a.ies
expect_rows 3 d.ies,unwritable elsewhere out/a.ies/below

# A link to a catalog is passed over in silence, even if its name looks like a Windows path.
echo catalog > real.pdf
ln -s ../real.pdf 'elsewhere/docs\..\cat.pdf'
expect_rows 0 d.ies,current elsewhere named
[ "$(wc -l < err)" = 1 ]

# There are more lamps than the program may have files open.
mkdir -p big/0
echo 1 > big/0/mh.tlt
for number in $(seq 100); do lamp mh.tlt > "big/0/$number.ies"; done
for number in $(seq 19); do
  mkdir "big/$number"
  cp big/0/* "big/$number"
done
ulimit -n 64
"$PROGRAM" library big small 2>&1 > report | grep -q '^2000 written'
"$PROGRAM" library big small 2>&1 > report | grep -q ' 2000 current'
