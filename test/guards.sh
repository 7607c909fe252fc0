#!/bin/sh
# `stet prove` accepts a guard that only the package's claims rule out, but a program that adds the
# package and says `must not panic` doesn't. So every guard and loop has to pass a plain check.
set -e
report=$(stet check -v wanderprint.stet 2>&1) || { echo "$report"; exit 1; }
echo "$report"
echo "$report" | grep -Eq '^Guards +[0-9]+ proved, 0 remain$'
if echo "$report" | grep -q may-not-terminate; then exit 1; fi
