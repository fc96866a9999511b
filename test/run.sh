#!/bin/sh
# Runs the built program, $PROGRAM, in an empty folder.
set -eu

largest=9223372036854775807
"$PROGRAM" puzzle --number $largest --grade hard | grep -q "No. $largest, hard"
"$PROGRAM" answer --number $largest --grade hard | grep -q "THE ORDER"
