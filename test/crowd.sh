#!/bin/sh
# Plays a world of 300 kinds, in all the places and some hunting others, through every command.
set -eu

awk 'BEGIN {
  split("sky sea trees ice plains river desert mountains caves deep", places)
  print "creatures live on the plains"
  for (i = 1; i <= 300; i++) {
    parent = i < 3 ? "creature" : "k" int(i / 3) "b"
    diet = i % 5 == 0 ? " and eats k" int(i / 2) "bs" : ""
    print "a k" i "b is a " parent " that lives in the " places[i % 10 + 1] diet
  }
  print "hear"
  for (i = 1; i <= 150; i++) print 1
  print "refuse\nundo\nlook\nlook k300b\nhear k300b\ndecrees\nmyth"
}' | "$PROGRAM" > out

grep -q '^\[451\] Let ' out
grep -q '^You never refused' out
test "$(grep -cE '^(WHY|OF) THE ' out)" -eq 602  # A tale for each kind and for the root, told twice.

# One denial covers a list of 5,000 things.
awk 'BEGIN {
  printf "snakes have no legs"
  for (i = 1; i <= 4998; i++) printf ", t%ds", i
  print " or wings\nlook snakes"
}' | "$PROGRAM" > out

test "$(grep -c '^    They have no ' out)" -eq 5000

# As many kinds again, under descriptions and sparings at every level. The first petition has to find,
# among all their decrees, the one that keeps sprats from being heavy.
awk 'BEGIN {
  split("sky sea trees ice plains river desert mountains caves deep", places)
  print "creatures live on the plains"
  for (i = 1; i <= 300; i++) {
    parent = i < 3 ? "creature" : "k" int(i / 3) "b"
    print "a k" i "b is a " parent (i % 7 == 0 ? " that is heavy" : "")
    if (i % 3 == 0) print "heavy " parent "s live in the " places[i % 10 + 1]
    if (i % 3 == 1) print parent "s in the " places[i % 10 + 1] " have wings and eat k" i "bs"
    if (i % 3 == 2) print parent "s except k" i "bs have t" i "s"
  }
  print "fish are heavy, live in the sea, have fins and gills and eat seaweed"
  print "a sprat is a fish\nsprats are tiny\nheavy fish eat fish\nhear sprats"
  for (i = 1; i <= 150; i++) print 1
  print "undo\nlook\nlook k300b\nmyth"
}' | "$PROGRAM" > out

test "$(grep -c '^    It falls on ' out)" -eq 301
grep -q '^The gate is empty' out
grep -q '^    \[604\] All sprats are tiny\.' out

# Every decree of a crowd is repealed, the oldest first, and then the last repeal is taken back.
awk 'BEGIN {
  split("sky sea trees ice plains river desert mountains caves deep", places)
  print "creatures live on the plains"
  for (i = 1; i <= 300; i++) {
    parent = i < 3 ? "creature" : "k" int(i / 3) "b"
    print "a k" i "b is a " parent " that lives in the " places[i % 10 + 1]
  }
  for (i = 1; i <= 301; i++) print "repeal " i
  print "look\nundo\ndecrees\nlook k300b"
}' | "$PROGRAM" > out

test "$(grep -c '^You repeal ' out)" -eq 301
test "$(grep -c '^  k[0-9]*bs: dust$' out)" -eq 300
test "$(grep -c '(repealed)$' out)" -eq 300
grep -q '^    They are k100bs \[301\]\.' out
