#!/bin/sh
# Tests the output and exit codes of the built program, $PROGRAM. It runs in an empty folder.
set -eu

# Runs a command, saves what it prints in the files out and err, and checks its exit code.
expect_exit() {
  expected_code=$1
  shift
  code=0
  "$@" > out 2> err || code=$?
  if [ "$code" != "$expected_code" ]; then
    echo "$*: expected exit code $expected_code, but got $code: $(cat err)"
    exit 1
  fi
}

expect_text() {
  grep -qF -- "$2" "$1" || { echo "expected '$2' in $1, but got: $(cat "$1")"; exit 1; }
}

examples=$(dirname "$0")/../examples

expect_exit 0 "$PROGRAM" check "$examples/downlight.ies"
expect_text out '1200.0 cd'

expect_exit 1 "$PROGRAM" check "$examples/miscounted.ies"
expect_text err 'the vertical count may be wrong'

expect_exit 2 "$PROGRAM" check missing
expect_text err 'no such file or folder'

expect_exit 0 "$PROGRAM" --help
expect_text out usage

cp "$examples/downlight.ies" original.ies
expect_exit 0 "$PROGRAM" tidy original.ies --floor 0.01 -o small.ies
expect_text err '1241 -> 125'
expect_exit 0 "$PROGRAM" check small.ies
expect_text out 'the same in each quadrant'

expect_exit 0 "$PROGRAM" tidy - --floor 0.01 < original.ies
cmp out small.ies
cat original.ies | expect_exit 0 "$PROGRAM" tidy - --floor 0.01
cmp out small.ies

# The original is protected under any name.
ln -s original.ies link.ies
expect_exit 2 "$PROGRAM" tidy original.ies -o link.ies
expect_exit 2 "$PROGRAM" tidy - -o original.ies < original.ies
cmp original.ies "$examples/downlight.ies"

# It's also protected behind a standard stream.
expect_exit 2 sh -c '"$0" tidy original.ies >> original.ies' "$PROGRAM"
expect_exit 2 sh -c '"$0" tidy original.ies 1<> original.ies' "$PROGRAM"
expect_text err 'standard output would overwrite the original'
expect_exit 2 sh -c 'cat original.ies | "$0" tidy - >> original.ies' "$PROGRAM"
expect_exit 2 "$PROGRAM" tidy - -o original.ies <> original.ies
cat original.ies | expect_exit 2 "$PROGRAM" tidy - -o link.ies
cat original.ies | expect_exit 2 "$PROGRAM" tidy /dev/stdin -o original.ies
cmp original.ies "$examples/downlight.ies"

# A pipe may change the bytes on the way, but the original isn't in the tidy form.
"$PROGRAM" tidy original.ies -e 5 2> summary | expect_exit 2 "$PROGRAM" tidy - -o original.ies
expect_text err 'may be an original'
ln -s original.ies 1
for name in original.ies link.ies 1; do
  expect_exit 2 sh -c '"$0" tidy small.ies -o "$1" >> original.ies' "$PROGRAM" "$name"
done
cmp original.ies "$examples/downlight.ies"

# Standard output may follow any text, by whatever name it's reached.
ln -s /dev/stdout stream
for option in '' '-o /dev/stdout' '-o /dev/fd/1' '-o stream'; do
  echo notes > log
  expect_exit 0 sh -c '"$0" tidy original.ies --floor 0.01 $1 >> log' "$PROGRAM" "$option"
  echo notes | cat - small.ies | cmp - log
done

# A file on standard input is protected even if it's tidy, and some of it has been read already.
for lamp in original.ies small.ies; do
  for output in '-o a.ies' '>> a.ies'; do
    for input in '< a.ies' '<> a.ies'; do
      cp "$lamp" a.ies
      expect_exit 2 sh -c "{ read -r edition; \"\$0\" tidy - $output; } $input" "$PROGRAM"
      expect_text err 'would overwrite the original'
      cmp a.ies "$lamp"
    done
  done
done

# The rest of it can still be tidied to another file.
{ read -r edition; expect_exit 0 "$PROGRAM" tidy - --floor 0.01 -o a.ies; } < original.ies
sed 1d small.ies | cmp - a.ies

# What's read like a pipe protects a copy of itself too.
cp small.ies a.ies
expect_exit 2 "$PROGRAM" tidy - -e 5 -o a.ies <> small.ies
cat small.ies | expect_exit 2 "$PROGRAM" tidy - -e 5 -o a.ies
cmp a.ies small.ies
