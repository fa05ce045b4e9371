#!/bin/sh
# Runs the built program on large scenarios. It exits with 1 if its own check of the groups fails.
set -e

# Many works, with mistakes, on nodes with little room to spare.
"$PROGRAM" generate --nodes 16 --works 2000 --records 40000 --capacity 2520 > works.txt
"$PROGRAM" run works.txt --loss 20 --crashes 5 > report.txt
test "$(grep -cE '^n[0-9]+ +20  w' report.txt)" = 2000

# One identifier on every record, all arriving at once, so that every merger overlaps with others.
awk 'BEGIN {
  for (n = 0; n < 8; n++) print "node n" n, 20000
  for (r = 0; r < 20000; r++) print "add r" r, "n" r % 8, "isbn:0"
}' > crowd.txt
"$PROGRAM" run crowd.txt > report.txt
test "$(grep -cE '^n[0-9] +20000  r0 ' report.txt)" = 1

# A long line of mergers on one node, all held up behind one whose other node is down.
awk 'BEGIN {
  print "node a 200000\nnode b 1"
  for (r = 0; r < 150000; r++) print "add r" r, "a"
  print "add near a x\nadd far b\nsettle\ncorrect far x\nwait 2\ncrash b 100000"
  for (r = 149999; r >= 0; r--) print "correct r" r, "x"
}' > line.txt
"$PROGRAM" run line.txt --loss 0 --delay 1 --crashes 0 > report.txt
test "$(grep -cE '^a +150002  far near r0 ' report.txt)" = 1

# A drained node's 100,000 records each travel once, though some fit nowhere.
awk 'BEGIN {
  print "node a 100000"
  for (n = 1; n < 8; n++) print "node n" n, 14000
  for (r = 0; r < 100000; r++) print "add r" r, "a"
  print "settle\ndrain a"
}' > drain.txt
timeout 60 "$PROGRAM" run drain.txt > report.txt
grep -qE '^n1 +16000 +14000  over capacity$' report.txt
grep -q '^Traveled: 100,000 records, making 100,000 trips in 100,000 parcels$' report.txt

# Eight nodes are overfilled with single records, and then a spare arrives with just enough room.
awk 'BEGIN {
  for (n = 0; n < 8; n++) print "node n" n, 10000
  print "node spare 0"
  for (r = 0; r < 100000; r++) print "add r" r, "n" r % 8
  print "settle\nresize spare 20000"
}' > spare.txt
timeout 60 "$PROGRAM" run spare.txt > report.txt
test "$(grep -cE '^n[0-7] +10000 +10000$' report.txt)" = 8
grep -q '^Traveled: 20,000 records, making 20,000 trips in 20,000 parcels$' report.txt

# One group keeps growing on a node that's over capacity, which mustn't read it all each time.
awk 'BEGIN {
  print "node a 1\nnode b 0"
  for (r = 0; r < 100000; r++) print "add r" r, "a", "x"
}' > growing.txt
timeout 60 "$PROGRAM" run growing.txt > report.txt
grep -qE '^a +100000 +1  over capacity$' report.txt

# 100,000 records are all moved at once, to a node with room for 60,000.
awk 'BEGIN {
  print "node a 100000\nnode b 60000"
  for (r = 0; r < 100000; r++) print "add r" r, "a"
  print "settle"
  for (r = 0; r < 100000; r++) print "move r" r, "b"
}' > moves.txt
timeout 60 "$PROGRAM" run moves.txt > report.txt
grep -qE '^b +60000 +60000$' report.txt
grep -q '^Traveled: 60,000 records, making 60,000 trips in 60,000 parcels$' report.txt

# 50,000 moves pull one group among eight nodes at once, and mustn't all chase it on every trip.
awk 'BEGIN {
  for (n = 0; n < 8; n++) print "node n" n, 1000
  for (r = 0; r < 1000; r++) print "add r" r, "n0", "x"
  print "settle"
  for (m = 0; m < 50000; m++) print "move r" m % 1000, "n" m % 8
}' > tug.txt
timeout 60 "$PROGRAM" run tug.txt > report.txt
test "$(grep -cE '^n[0-7] +1000  r0 ' report.txt)" = 1

# 300,000 moves of one record pile up behind one whose node is down, and the last of them wins.
awk 'BEGIN {
  for (n = 0; n < 8; n++) print "node n" n, 1
  print "add r n0\nsettle\ncrash n1 10000000"
  for (m = 0; m < 300000; m++) print "move r", "n" (m + 1) % 8
  print "move r n5"
}' > latest.txt
timeout 60 "$PROGRAM" run latest.txt > report.txt
grep -qE '^n5 +1  r$' report.txt
