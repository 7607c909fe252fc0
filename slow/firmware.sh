#!/bin/sh
# Adds the package to a new project, and proves there that a firmware's calls can't panic or hang.
# It can take over a minute, so the gate leaves it out. Run it from the package's folder.
set -e
package=$(pwd)
folder=$(mktemp -d)
trap 'rm -rf "$folder"' EXIT
cd "$folder"
stet new . tool empty
sed 's|^import wanderprint|import depot/wanderprint|' "$package/demo/firmware.stet" > src/main.stet
stet add "$package" depot/wanderprint > added.txt 2>&1
cat added.txt
if grep -e guard -e loop added.txt | grep depot/wanderprint; then exit 1; fi
stet check --fix
stet prove --thorough
