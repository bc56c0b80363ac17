#!/bin/sh
# Plays the game in penguin.txt, where the player's lines begin with "> ", and expects the rest.
set -eu

transcript="$(dirname "$0")/penguin.txt"
sed -n 's/^> //p' "$transcript" | "$PROGRAM" > out
grep -v '^> ' "$transcript" | diff - out
