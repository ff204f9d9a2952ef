#!/bin/sh
# Checks what the built program, $PROGRAM, says when it has nothing to search.
set -eu

"$PROGRAM" --help > out
grep -q 'REQUEST' out
grep -q -- '--limit TIME' out
grep -q -- '--first-attempt N' out
grep -q -- '--min TIME' out

code=0
env -u APP_LOGS_URL "$PROGRAM" req-1 2> err || code=$?
test "$code" = 2
grep -q "APP_LOGS_URL isn't set" err
