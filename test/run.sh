#!/bin/sh
# Tests the output and exit codes of the built program, $PROGRAM. It runs in an empty folder.
set -eu

# expect CODE TEXT ARGUMENTS... checks the exit code, and that the program printed the text.
expect() {
  expected_code=$1 text=$2
  shift 2
  code=0
  "$PROGRAM" "$@" > printed 2>&1 || code=$?
  if [ "$code" != "$expected_code" ] || ! grep -qF -- "$text" printed; then
    echo "$*: expected exit code $expected_code and '$text', but got $code: $(cat printed)"
    exit 1
  fi
}

expect 0 usage --help

printf 'STRP\0\0\0\0' > empty
expect 0 '0 triangles' count empty
expect 2 'no such file or folder' count missing

expect 0 '20,000 triangles' generate globe old --old-writer
expect 0 '20,000 triangles' repack old new
expect 0 'both have the same 20,000 triangles' compare old new
test "$(wc -c < new)" -lt "$(wc -c < old)"
expect 1 'different triangles' compare new empty

head -c 1000 new > cut
expect 2 'it ends too soon' repack cut out
test ! -e out
expect 3 'no such file or folder' repack old nowhere/new

"$PROGRAM" repack old /dev/stdout > streamed
expect 0 'both have the same 20,000 triangles' compare old streamed

printf 'v -2 0 0\nv -1 0 0\nv -1 1 0\nf 1 2 3\n' > left.obj
expect 0 '1 triangle in' import left.obj left
"$PROGRAM" export left /dev/stdout > exported
printf 'v -2 0 0\nv -1 0 0\nv -1 1 0\nvt 0 0\nusemtl 0\nf 1/1 2/1 3/1\n' | cmp - exported

printf 'v 0 0 0\nv 1 0 0\nv 0 1 0\nf 1 2 3\n' > one.obj
cp one.obj kept.obj
cat one.obj | expect 0 '1 triangle in' import /dev/fd/3 one 3<&0
expect 2 'converting would destroy it' import /dev/stdin one.obj < one.obj
if "$PROGRAM" import one.obj /dev/stdout >> one.obj 2> printed; then exit 1; fi
cmp one.obj kept.obj

# Any other descriptor's file would be erased, and so would one that's named, even if a stream goes there too.
cp one model
expect 2 "importing won't replace it" import one.obj /dev/fd/3 3>> kept.obj
expect 2 "exporting won't replace it" export one /dev/fd/3 3>> model
if "$PROGRAM" import one.obj kept.obj >> kept.obj 2> printed; then exit 1; fi
if "$PROGRAM" export one model >> model 2> printed; then exit 1; fi
cmp one.obj kept.obj
cmp one model
expect 0 '1 triangle in' import one.obj /dev/null
mkfifo pipe
expect 3 "it's a pipe" import one.obj pipe
