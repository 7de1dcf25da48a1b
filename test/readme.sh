#!/bin/sh
# README.md's example, run as it's shown there, with the built program, $PROGRAM.
readme=$(cd "$(dirname "$0")/.." && pwd)/README.md
. "$(dirname "$0")/common.sh"

# Prints the fenced block with this number.
block() { awk -v wanted="$1" '/^```/ { fences++; next } fences == 2 * wanted - 1' "$readme"; }

settle() { "$PROGRAM" "$@" > "$TOP/out" 2>&1 || fail "the example failed"; }
eval "$(block 2)"
expect_printed "$(block 3)"
grep -qx 'page 2' thesis.pdf || fail "the page number wasn't filled in"

expect_exit 0
expect_printed 'thesis.pdf is up to date.'
