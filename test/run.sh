#!/bin/sh
# Runs the built program, $PROGRAM, on real files in an empty folder.
set -e

printf '1 a\ntags: x\n2 b\ntags: x\n' > passage.txt
"$PROGRAM" passage.txt -o sheet.svg
"$PROGRAM" < passage.txt | cmp - sheet.svg
grep -q 'class="bracket"' sheet.svg

# A link is another name for the passage, so it can't be overwritten that way either.
ln -s passage.txt link.svg
code=0
"$PROGRAM" passage.txt -o link.svg 2> err || code=$?
[ "$code" = 2 ]
grep -q overwrite err
grep -q 'tags: x' passage.txt

# Nor can an article that was written under a sheet.
echo 'The saying turns on its two words for man.' | cat sheet.svg - | tee article.md > kept.md
code=0
"$PROGRAM" passage.txt -o article.md 2> err || code=$?
[ "$code" = 2 ]
grep -q overwrite err
cmp article.md kept.md

# Looking in the output doesn't get in the way of pipes, devices and streams.
"$PROGRAM" passage.txt -o /dev/null
"$PROGRAM" passage.txt -o /dev/stdout | cmp - sheet.svg
"$PROGRAM" passage.txt -o /dev/stdout > printed.svg
cmp printed.svg sheet.svg
echo notes > log
"$PROGRAM" passage.txt -o /dev/stdout >> log
"$PROGRAM" passage.txt -o /dev/fd/1 >> log
"$PROGRAM" passage.txt -o /dev/stderr 2>> log
"$PROGRAM" passage.txt -o /dev/fd/2 2>> log
echo notes | cat - sheet.svg sheet.svg sheet.svg sheet.svg | cmp - log
mkfifo pipe
timeout 20 "$PROGRAM" passage.txt -o pipe &
timeout 20 cmp pipe sheet.svg
wait $!

"$PROGRAM" --help | grep -q usage
