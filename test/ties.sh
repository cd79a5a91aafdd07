#!/bin/sh
# Checks the rounding of over 13 million fields, which needs an optimized build.
set -e
folder=$(mktemp -d)
trap 'rm -r "$folder"' EXIT
stet build sweep/main.stet -o "$folder/ties"
timeout 60 "$folder/ties"
