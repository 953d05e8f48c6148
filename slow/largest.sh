#!/bin/sh
# Sends the largest allowed file each way, through a queue and into a flat inbox, which takes a few
# minutes and 3 GiB of disk.
# Usage: PROGRAM=/path/to/the/server PORT=9000 slow/largest.sh
set -e
script="$(cd "$(dirname "$0")/.." && pwd)/test/instruments.py"
folder="$(mktemp -d)"
trap 'rm -rf "$folder"' EXIT
cd "$folder"
LARGE_SIZE=$((1 << 30)) "$script"
