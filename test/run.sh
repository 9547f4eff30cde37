#!/bin/sh
# Plays the built program, $PROGRAM. It runs in an empty folder.
set -eu

echo 'nobody' | "$PROGRAM" > out
grep -q 'Nobody scores 0' out
