#!/bin/sh
# Runs bench/million.stet, whose budgets are for optimized code. As a script of its own in this
# folder, it would get a development build, which encodes about five times as slowly.
set -e
work=$(mktemp -d)
trap 'rm -rf "$work"' EXIT
stet build bench/million.stet -o "$work/million"
"$work/million"
