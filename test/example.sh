#!/bin/sh
# The README shows just what the built program prints for the example.
set -eu
project=$(dirname "$0")/..
"$PROGRAM" "$project/examples/museum.json" > printed
sed -n '/^```$/,/^```$/p' "$project/README.md" | grep -v '^```$' | diff - printed
