#!/bin/sh
# Runs README.md's `sh` blocks as they're shown, and checks that they print its `csv` blocks. Only
# the build and the port are replaced.
set -eu
readme=$(dirname "$0")/../README.md

if ! curl --help all 2> /dev/null | grep -q -e --json; then
  echo "it needs a curl that has --json" > "$SKIP_FILE"
  exit 0
fi

blocks() { sed -n '/^```'"$1"'$/,/^```$/p' "$readme" | grep -v '^```'; }

mkdir tmp
ln -s "$PROGRAM" tmp/main
blocks sh | sed -e '/^stet build$/d' -e "s/:8080/:$PORT/" > steps.sh
TMPDIR=$PWD timeout 60 sh steps.sh > printed

blocks csv > expected
grep -v '^{' printed | tr -d '\r' | diff expected -  # Each upload's reply is a line of JSON.
