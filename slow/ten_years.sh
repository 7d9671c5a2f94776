#!/bin/sh
# Runs ten years of practice, or 11 million strikes, through the built program at $PROGRAM, which
# has to be an absolute path.
set -eu

script="$(cd "$(dirname "$0")/../test" && pwd)/history.py"
folder=$(mktemp -d)
trap 'rm -r "$folder"' EXIT
cd "$folder"
"$script" 3650
