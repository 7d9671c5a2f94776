#!/bin/sh
# Adds a year of practice a day at a time, by the built program at $PROGRAM, which has to be an
# absolute path.
set -eu

script="$(cd "$(dirname "$0")/../test" && pwd)/history.py"
folder=$(mktemp -d)
trap 'rm -r "$folder"' EXIT
cd "$folder"
"$script" 365 364
