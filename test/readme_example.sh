#!/bin/sh
# Runs the commands in README.md's `sh` block, with the built server and a free port.
set -e
project="$(cd "$(dirname "$0")/.." && pwd)"
mkdir tmp
ln -s "$PROGRAM" tmp/main
ln -s "$project/examples" examples
sed -n '/^```sh$/,/^```$/p' "$project/README.md" | grep -v -e '^```' -e '^stet build$' |
  sed "s/9000/$PORT/" > commands

# Without -e, so that the last command stops the server whatever fails before it.
sh -c '. ./commands; wait' > printed
grep -q '^pH 7.02$' printed
grep -q '"damaged_block": 1' printed
