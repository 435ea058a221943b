#!/bin/sh
# Runs the built program, $PROGRAM, on real files in an empty folder.
set -e

printf '1 a\ntags: x\n2 b\ntags: x\n' > passage.txt
"$PROGRAM" passage.txt -o sheet.svg
"$PROGRAM" < passage.txt | cmp - sheet.svg
grep -q 'class="bracket"' sheet.svg

# A link is another name for the passage, so it can't be overwritten that way either.
ln -s passage.txt link.svg
code=0
"$PROGRAM" passage.txt -o link.svg 2> err || code=$?
[ "$code" = 2 ]
grep -q 'would overwrite the passage' err
grep -q 'tags: x' passage.txt

"$PROGRAM" --help | grep -q usage
