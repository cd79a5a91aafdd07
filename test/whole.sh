#!/bin/sh
# Runs the optimized benchmark of whole commands, which checks what it reads. Writing ten million
# and reading them back has to take seconds at most, and so do ten million changes of address.
set -e
folder=$(mktemp -d)
trap 'rm -r "$folder"' EXIT
stet build bench/whole.stet -o "$folder/whole"
timeout 20 "$folder/whole"
