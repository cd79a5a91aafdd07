#!/bin/sh
# Checks the rounding of over 13 million fields, which needs an optimized build.
. test/support/native.sh
build_and_run sweep/main.stet 60
