#!/bin/sh
# The README shows the example's file, and just what the built program prints for it.
set -eu
project=$(dirname "$0")/..
block() { sed -n '/^```'"$1"'$/,/^```$/p' "$project/README.md" | grep -v '^```'; }

block json | diff - "$project/examples/museum.json"
"$PROGRAM" "$project/examples/museum.json" > printed
block text | diff - printed
