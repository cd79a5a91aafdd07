#!/bin/sh
# Runs the optimized benchmark of whole commands, which checks what it reads. Writing ten million
# and reading them back has to take seconds at most, and so do ten million changes of address.
. test/support/native.sh
build_and_run bench/whole.stet 20
