#!/bin/sh
# Runs the benchmark, which checks whole labels up to the largest size. It's too slow unoptimized.
set -e
folder=$(mktemp -d)
trap 'rm -r "$folder"' EXIT
stet build bench/main.stet -o "$folder/bench"
"$folder/bench"
