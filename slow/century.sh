#!/bin/sh
# A village of 100 years saves and opens in under a second each. Playing it takes about a minute.
# Run this from the project's top, after `stet build`.
set -e
top=$PWD
folder=$(mktemp -d)
trap 'rm -r "$folder"' EXIT
cd "$folder"
PROGRAM="$top/tmp/main" "$top/test/years.py" 100
