#!/bin/sh
# Checks the built program's help, and its refusal of an operand. Neither needs a terminal.
set -eux

help=$("$PROGRAM" --help </dev/null)
echo "$help" | grep -x 'usage: slippery-coin'
echo "$help" | grep '^Find the false coin'

status=0
refusal=$("$PROGRAM" x </dev/null 2>&1 >/dev/null) || status=$?
[ "$status" = 2 ]
[ "$refusal" = "slippery-coin: it doesn't take any operands (see --help)" ]
