#!/bin/sh
# Runs the benchmarks that check whole labels, up to the largest size. They're too slow unoptimized.
set -e
folder=$(mktemp -d)
trap 'rm -r "$folder"' EXIT
stet build bench/main.stet -o "$folder/bench"
"$folder/bench"
stet build bench/timed.stet -o "$folder/timed"
"$folder/timed"
