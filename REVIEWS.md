# Reviews

The owner has since settled points 1, 4, 5, 8 and 12, and the slip of wording in the trace.
README.md has the rules that came of them. The other points stay as they are.

## 2027-01-09, after "Move a record by hand" (d36a63f)

**No bug found.**

### What was tried
All of it went through the built program.
- About 141,000 random scenarios with every kind of line, on 1 to 8 nodes, with up to 90% loss and
  100% repeats and crashes. A separate script checked the groups, the loads and the use of room, and
  the travel and the moves against `--trace`. Most were run again with a lone `move` or merger at
  the end, to check who traveled, and where to.
- Moves that race with a resize, a drain, a merger, a correction, a crash or another move.
- Odd input: a byte order mark, CR LF, other scripts, keywords as names, repeated identifiers, bad
  UTF-8, an empty file, a folder, the largest numbers, and a report piped back in.
- About 30 large scenarios, up to a million records or 1,000 nodes: thousands of moves of one group,
  50,000 identifiers on a record, draining 99 of 100 nodes, and 99% loss. The times in README.md
  held for the million records and for the withdrawals. Its other times weren't measured again.

### For the owner to decide
Each of these was seen, and could hurt a user. Most are choices that NOTES.md or README.md names.
In the inputs, `;` stands for a new line. Add `--loss 0 --repeats 0 --crashes 0 --delay 1` to get
the same timing.

1. **A `move` takes the whole group, or nothing** (the open question in NOTES.md).
   `node a 2; node b 1; add x a i; add y a i; settle; move x b` is turned down, though b has room
   for x. Only `--trace` says so.
2. **An accepted move can land on a node that has shrunk since,** though the ticket says that a move
   never takes a node over its capacity.
   `node a 2; node b 2; add x a; settle; move x b; wait 2; resize b 0; resize a 0` resizes b while
   it's empty. Then x arrives, and b ends over capacity. Had the move finished before the resizes,
   the end would be the same.
3. **A move to a node that's down holds up its group for the whole outage,** and can't be called off.
   In `node a 2; node b 2; add x a i; add y a i; settle; crash b 100000; move x b; wait 10;
   correct y j; wait 50000; search x`, the search still lists y with x, 50,000 ticks after the
   correction, though their node is up. Then y travels to b too. A `drain a` would wait as long.
4. **A move that's meant to undo a waiting one is ignored.**
   `node a 2; node b 2; add x a; settle; crash b 1000; move x b; wait 500; move x a` ends with x on
   b. The ticket allows either order, but the second line came 500 ticks later.
5. **A carriage return by itself counts as a space, so lines can vanish without a warning.**
   `printf 'node a 9\nadd x a i\radd y a j\r'` lists only x, and says "Checked". The words of the
   second `add` became x's identifiers. It takes a file with mixed line endings, since one that has
   only carriage returns is refused. Neither README.md nor NOTES.md names this.
6. **Room that appears a little at a time is slow on a large, overfull cluster.** Take 1,000 nodes
   that have room for 1 record and hold 2 each, and a spare. Growing the spare to 100 in one
   `resize` takes 3 seconds. Growing it by one, 100 times, with a `settle` after each, takes 100
   seconds and 228 million packets for the same 100 trips. README.md doesn't name this case.
7. **Huge groups are slow,** as README.md says, and it's easy to ask for them by accident.
   `generate --records 100000` keeps the default of 6 works, and its scenario runs for a minute.

One slip of wording: `--trace` says "as x is in another merger" when x is really waiting on a move.

## 2027-01-09, a second look at the same code (76b9f57)

**No bug found.**

### What was tried
All of it went through the built program, in places that the review above doesn't list.
- 40,000 random scenarios on 2 to 40 nodes, under faults. A separate script checked the groups and
  the searches' answers. After a `settle`, an answer was exactly the group. Where links were only
  ever added, one in mid-work lay between the last settled group and the next.
- Half of those had no `move`, and were also run on the build from before the ticket (19594cc). The
  reports and traces were the same, byte for byte.
- 1,500 outputs of `generate`: each work ended as one group, and no node over its default capacity.
- Files: links, a pipe, a name that isn't UTF-8, closed input and a full disk. Text: Unicode spaces
  and line breaks, invisible characters, quotes, `#`, and other ways to write a number.
- About 70 large scenarios: bulk loads on full and overfull clusters, chains of 100,000 links,
  10,000 nodes, draining 99 nodes in turn, a long outage, and large parcels at 99% loss. README.md's
  times held for draining, for adding 100,000 records and for moving a million.

### For the owner to decide
These were all seen, and are numbered on from the list above. The inputs are written in the same
way, and take the same options unless they give their own.

8. **Searches are listed in the order that their answers arrive, so a stale one can come last.**
   `node a 9; node b 9; add x a i; add y b j; add z b j; settle; search x; wait 10; correct x j;
   wait 50; search x`, with just `--seed 112 --loss 40`, lists `x y z` and then `x`. That reads as
   if the group had split. No row says which line it answers, and neither README.md nor NOTES.md
   gives the order. A `settle` after each search keeps them in order.
9. **A record always depends on the node that it was added at,** even after a `move` and a `drain`.
   In `node a 9; node b 9; add x a; settle; move x b; settle; drain a; settle; crash a 100000;
   correct x i`, the correction takes 100,000 ticks, though x is on b and b is up. Searches take the
   same road, so moving a much-searched title to the fastest machine, as the ticket suggests, only
   adds a hop. README.md says that requests follow a record, but not what that costs.
10. **When one line joins three groups, the largest can be the one that moves,** though its node has
    room for all. `node a 9; node b 9; node c 9; add x1 a i; add x2 a i; add x3 a i; add y1 b j;
    add y2 b j; add z1 c k; add z2 c k; settle; correct z1 k j i` ends on b, after 5 trips. Written
    `k i j`, it ends on a, after 4. This follows from "groups merge two at a time" in NOTES.md.
11. **Bulk corrections are slow within the group size that NOTES.md expects,** even if nothing
    splits. Take 100,000 records in groups of 2,000, and replace one identifier on each, which no
    other record has. That takes 65 seconds, against 2 in groups of 20. README.md gives the cause,
    but only warns of "one huge group".
12. **An identifier with a space in it links unrelated records, without a warning.**
    `node a 9; add x a OCLC #1; add y a OCLC #2` makes one group, since both hold `OCLC` and the
    numbers are comments. Quotes don't help: `"OCLC 1"` and `"OCLC 2"` share the word `"OCLC`.
    README.md names the comments, but doesn't say that an identifier has to be one word.

A form feed counts as a space, just as the carriage return does in point 5.
