#!/bin/sh
# Runs the example in README.md, and compares what it prints with the output that's shown there.
set -e

block() { awk -v fence="\`\`\`$1" '$0 == fence { on = 1; next } on && /^```/ { exit } on' README.md; }

folder=tmp/readme
mkdir -p $folder
trap 'rm -r $folder' EXIT

# Inside the package, its name has no scope.
block stet | sed 's|^import media/playback|import playback|' > $folder/main.stet
stet run $folder/main.stet > $folder/printed.txt
block text | diff - $folder/printed.txt
