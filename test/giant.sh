#!/bin/sh
# Runs the benchmarks, which check the views of full-size pages.
set -e
work=$(mktemp -d)
trap 'rm -r "$work"' EXIT

stet build bench/main.stet -o "$work/bench"
"$work/bench"

stet build bench/marks.stet -o "$work/marks"
"$work/marks"

stet build bench/grays.stet -o "$work/grays"
"$work/grays"

# This checksum of 603 views only changes when what's found in a page is meant to.
stet build bench/reader.stet -o "$work/reader"
test "$("$work/reader" 3)" = "checksum ef74211e14cd2a76"
