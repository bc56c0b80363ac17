#!/bin/sh
# Plays the built program, $PROGRAM, through a pipe.
set -eu

printf 'all birds live in the sky\na penguin is a bird that is heavy\n' | "$PROGRAM" > out
grep -qxF '[2] A penguin is a bird that is heavy.' out
