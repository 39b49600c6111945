#!/bin/sh
# Tries the built program, $PROGRAM, on files and pipes. It runs in an empty folder.
set -e

printf '3 4\n1 2\n\n5 6\n' > recording
printf '1 2\n3 4\n\n5 6\n\n' > expected
"$PROGRAM" pack recording -o packed
"$PROGRAM" unpack packed | cmp - expected
cat recording | "$PROGRAM" pack | "$PROGRAM" unpack | cmp - expected

# Runs a command that has to exit with the given code.
expect_exit() {
  expected_code=$1
  shift
  code=0
  "$@" || code=$?
  [ "$code" = "$expected_code" ]
}

expect_exit 1 "$PROGRAM" unpack recording
expect_exit 2 "$PROGRAM" pack recording -o recording
expect_exit 2 "$PROGRAM" pack -o recording < recording
expect_exit 2 "$PROGRAM" pack recording >> recording
printf '3 4\n1 2\n\n5 6\n' | cmp - recording

# Frames of different sizes take different ways out, and still come in order.
for size in 1 20000 20000 1 0 2 300 1 20000 0 0; do seq $size | sed 's/$/ 1/'; echo; done > mixed
"$PROGRAM" pack mixed -o mixed.packed
"$PROGRAM" unpack mixed.packed | cmp - mixed
"$PROGRAM" unpack mixed.packed -o mixed.again
cmp mixed.again mixed

# Output that's lost is noticed, whether a frame's text is long or short.
if [ -w /dev/full ]; then
  seq 20000 | sed 's/$/ 1/' | "$PROGRAM" pack -o long
  expect_exit 2 "$PROGRAM" unpack long > /dev/full
  expect_exit 2 "$PROGRAM" unpack packed > /dev/full
fi

# An output that isn't a plain file is written through.
ln -s unpacked link
"$PROGRAM" unpack packed -o link
[ -L link ]
cmp unpacked expected
"$PROGRAM" unpack packed -o /dev/stdout | cmp - expected
