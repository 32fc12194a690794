#!/bin/sh
# Runs the built program, $PROGRAM, through real files and pipes.
set -eu

printf 'thread t\n0 t alarm\n5 t run 0\n9 t stop\n' > tiny.txt
"$PROGRAM" pack tiny.txt -o /dev/stdout | "$PROGRAM" dump - | diff tiny.txt -

# A trace with losses survives the trip through text, byte for byte.
"$PROGRAM" simulate -o trace --loss 3
"$PROGRAM" dump trace | "$PROGRAM" pack - -o repacked
cmp trace repacked

# A command that fails at the head of a pipe doesn't cost the trace at its end.
code=0
"$PROGRAM" dump missing 2> /dev/null | "$PROGRAM" pack - -o repacked 2> err || code=$?
test "$code" = 1
grep -qx 'blocked: the text declares nothing' err
cmp trace repacked

# A trace that's cut short is still ranked, and the damage is reported.
code=0
head -c 400000 trace | "$PROGRAM" rank - > out 2> err || code=$?
test "$code" = 3
grep -qx 'blocked: skipped 1 damaged page' err
grep -q 'ends without a stop: 55\.$' out
grep -q ' unknown$' out

# pack doesn't overwrite its input, however the two are named, and it does overwrite another file.
cp tiny.txt only-copy.txt
ln -s only-copy.txt soft
ln only-copy.txt hard
"$PROGRAM" pack tiny.txt -o packed
for input in only-copy.txt soft hard '- < only-copy.txt' '- < soft' '- <> only-copy.txt' \
  '/dev/stdin < only-copy.txt'; do
  for output in only-copy.txt ./soft "$PWD/hard"; do
    code=0
    eval "\"\$PROGRAM\" pack $input -o \"\$output\"" 2> err || code=$?
    cmp tiny.txt "$output"
    test "$code" = 2
    grep -qx 'blocked: the output would overwrite the input' err
  done

  cp tiny.txt other
  eval "\"\$PROGRAM\" pack $input -o other"
  cmp packed other
done
