#!/bin/sh
# Runs the optimized benchmark, which checks what it reads. The spec allows seconds for tens of
# millions of reads and writes, and this does 200 million.
. test/support/native.sh
build_and_run bench/main.stet 20
