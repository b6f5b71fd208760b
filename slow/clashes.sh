#!/bin/sh
# The largest study, with the trees whose warnings take longest. The gate doesn't run this, so after
# `stet build`, run it from the project's top.
set -e
top=$PWD
folder=$(mktemp -d)
trap 'rm -rf "$folder"' EXIT
cd "$folder"
PROGRAM="$top/tmp/main" PORT="${PORT:-8099}" python3 "$top/test/largest.py" --clashes
