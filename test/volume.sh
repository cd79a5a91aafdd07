#!/bin/sh
# Runs the optimized benchmark, which checks what it reads. The spec allows seconds for tens of
# millions of reads and writes, and this does 200 million.
set -e
folder=$(mktemp -d)
trap 'rm -r "$folder"' EXIT
stet build bench/main.stet -o "$folder/bench"
timeout 20 "$folder/bench"
