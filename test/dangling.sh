#!/bin/sh
# Names DEST through links that lead nowhere yet. It takes the built program, since a test's fake
# disk doesn't enforce the limits in package.stet.
set -eu

mkdir -p lib/sub other links
cp "$(dirname "$0")/../examples/downlight.ies" lib/a.ies
ln -s lib alias

# Takes a missing folder, and the exit code and the two streams that any DEST in it should give.
expect_below() {
  rm -f links/*
  ln -s "../$1" links/relative
  ln -s "$PWD/$1" links/absolute
  ln -s "../$1/deep/" links/deep
  ln -s ./relative/ links/chained
  ln -s chained/deep links/through
  for link in links/* "$PWD"/links/*; do
    for dest in "$link" "$link/" "$link/x" "$link/./x" "$link//x/y/"; do
      code=0
      "$PROGRAM" library lib "$dest" > report 2> err || code=$?
      found="$code|$(cut -d, -f2 report | paste -sd' ' -)|$(head -n 1 err)"
      case "$found" in
        "$2|$3|$4"*) ;;
        *) echo "$dest, which is in $1: expected $2|$3|$4, but got $found"; exit 1 ;;
      esac
    done
  done
  [ ! -e "$1" ]
}

for place in lib/new lib/sub/new alias/new other/../lib/new lib/a.ies/new; do
  expect_below "$place" 2 '' 'iesnorm: SOURCE and DEST overlap'
done

for place in new other/new lib/../new; do
  expect_below "$place" 3 'status unwritable' "iesnorm: a.ies: can't write"
done
