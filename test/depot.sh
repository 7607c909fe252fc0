#!/bin/sh
# Runs the depot's load. The digest covers every mask, hint and list of patches, and was taken from
# the package before it was tuned.
set -e
folder=$(mktemp -d)
trap 'rm -r "$folder"' EXIT
stet build bench/depot/main.stet -o "$folder/depot"
"$folder/depot" 100 > "$folder/found"
diff - "$folder/found" <<END
100 parcels, 5241 strokes, 6047393 ticks
355891 holds, 48897140 drops, digest a96d596f77caf08d
END
