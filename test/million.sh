#!/bin/sh
# Runs test/million.stet, whose budgets are for optimized code. If that file had a main, it would be
# run as a development build, which encodes about five times as slowly. So it gets one here.
set -e
mkdir -p tmp
work=$(mktemp -d tmp/million_XXXXXX)
trap 'rm -rf "$work"' EXIT
cat > "$work/main.stet" <<'END'
import /test/million

fn main() { million.measure_all() }
END
stet build "$work/main.stet" -o "$work/million"
"$work/million"
