#!/bin/sh
# The load test, with as many items, tags and terms as the server allows. Pass the built program.
set -e
PROGRAM=$(realpath "$1")
script=$(realpath "$(dirname "$0")/../test/load.py")
folder=$(mktemp -d)
trap 'rm -r "$folder"' EXIT
cd "$folder"
PROGRAM=$PROGRAM PORT=${PORT:-8099} "$script" 100000 50000
