#!/bin/sh
# Runs README.md's example, which has to print what README.md says. Inside the package's own folder,
# it's imported by a shorter name.
set -e
block() { sed -n "/^\`\`\`$1\$/,/^\`\`\`\$/p" README.md | grep -v '^```'; }
mkdir -p tmp
trap 'rm -f tmp/readme.stet tmp/readme.txt' EXIT
block stet | sed 's|^import depot/wanderprint|import wanderprint|' > tmp/readme.stet
stet run tmp/readme.stet > tmp/readme.txt
block text | diff - tmp/readme.txt
