#!/bin/sh
# Runs the built program, $PROGRAM, through real files and pipes.
set -eu

printf 'thread t\n0 t alarm\n5 t run 0\n9 t stop\n' > tiny.txt
"$PROGRAM" pack tiny.txt -o /dev/stdout | "$PROGRAM" dump - | diff tiny.txt -
