#!/bin/sh
# Tries the built program, $PROGRAM, on a small recording. It runs in an empty folder.
set -e

printf '3 4\n1 2\n\n5 6\n' > recording
printf '1 2\n3 4\n\n5 6\n\n' > expected
"$PROGRAM" recording | cmp - expected
