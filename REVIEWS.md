# Reviews

## 2027-01-09, after "Move a record by hand" (d36a63f)

**No bug found.**

### What was tried
All of it went through the built program.
- About 141,000 random scenarios with every kind of line, on 1 to 8 nodes, with up to 90% loss and
  100% repeats and crashes. A separate script checked the groups, the loads and the use of room, and
  the travel and the moves against `--trace`. Most were run again with a lone `move` or merger at
  the end, to check who traveled, and where to.
- Moves that race with a resize, a drain, a merger, a correction, a crash or another move.
- Odd input: a byte order mark, CR LF, other scripts, keywords as names, repeated identifiers, bad
  UTF-8, an empty file, a folder, the largest numbers, and a report piped back in.
- About 30 large scenarios, up to a million records or 1,000 nodes: thousands of moves of one group,
  50,000 identifiers on a record, draining 99 of 100 nodes, and 99% loss. The times in README.md
  held for the million records and for the withdrawals. Its other times weren't measured again.

### For the owner to decide
Each of these was seen, and could hurt a user. Most are choices that NOTES.md or README.md names.
In the inputs, `;` stands for a new line. Add `--loss 0 --repeats 0 --crashes 0 --delay 1` to get
the same timing.

1. **A `move` takes the whole group, or nothing** (the open question in NOTES.md).
   `node a 2; node b 1; add x a i; add y a i; settle; move x b` is turned down, though b has room
   for x. Only `--trace` says so.
2. **An accepted move can land on a node that has shrunk since,** though the ticket says that a move
   never takes a node over its capacity.
   `node a 2; node b 2; add x a; settle; move x b; wait 2; resize b 0; resize a 0` resizes b while
   it's empty. Then x arrives, and b ends over capacity. Had the move finished before the resizes,
   the end would be the same.
3. **A move to a node that's down holds up its group for the whole outage,** and can't be called off.
   In `node a 2; node b 2; add x a i; add y a i; settle; crash b 100000; move x b; wait 10;
   correct y j; wait 50000; search x`, the search still lists y with x, 50,000 ticks after the
   correction, though their node is up. Then y travels to b too. A `drain a` would wait as long.
4. **A move that's meant to undo a waiting one is ignored.**
   `node a 2; node b 2; add x a; settle; crash b 1000; move x b; wait 500; move x a` ends with x on
   b. The ticket allows either order, but the second line came 500 ticks later.
5. **A carriage return by itself counts as a space, so lines can vanish without a warning.**
   `printf 'node a 9\nadd x a i\radd y a j\r'` lists only x, and says "Checked". The words of the
   second `add` became x's identifiers. It takes a file with mixed line endings, since one that has
   only carriage returns is refused. Neither README.md nor NOTES.md names this.
6. **Room that appears a little at a time is slow on a large, overfull cluster.** Take 1,000 nodes
   that have room for 1 record and hold 2 each, and a spare. Growing the spare to 100 in one
   `resize` takes 3 seconds. Growing it by one, 100 times, with a `settle` after each, takes 100
   seconds and 228 million packets for the same 100 trips. README.md doesn't name this case.
7. **Huge groups are slow,** as README.md says, and it's easy to ask for them by accident.
   `generate --records 100000` keeps the default of 6 works, and its scenario runs for a minute.

One slip of wording: `--trace` says "as x is in another merger" when x is really waiting on a move.
