#!/bin/sh
# Runs the built program, $PROGRAM, in an empty folder.
set -eu

test "$("$PROGRAM" | wc -l)" = 10
