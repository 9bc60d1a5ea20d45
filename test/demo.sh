#!/bin/sh
# The tour of the demonstration jobs runs to its end, and only a hoarder is stopped.
set -eu
mkdir bin
ln -s "$PROGRAM" bin/slots
PATH="$PWD/bin:$PATH" "$(dirname "$0")/../demo/tour" > printed 2>&1 || { cat printed; exit 1; }
cat printed
test "$(grep -c 'to break a deadlock. It had' printed)" = 1
grep -q 'stopped #[0-9]* hoarder 0.5 ' printed
grep -q 'The other finished' printed
