#!/bin/sh
# Runs the built program, $PROGRAM, on the demo's logs over real sockets.
set -eu
here=$(dirname "$0")

code=0
python3 "$here/../demo/checkout.py" "$PROGRAM" req-42 --wait 3s > out || code=$?
test "$code" = 1
diff "$here/checkout.txt" out
