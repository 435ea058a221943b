#!/bin/sh
# Runs the built program, $PROGRAM, in an empty folder.
set -e

printf '1 a\ntags: x\n2 b\ntags: x\n' > passage.txt
"$PROGRAM" passage.txt | grep -q '<svg'
"$PROGRAM" --help | grep -q usage
