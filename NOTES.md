# Notes

## Open questions about the spec
None.

## Rules that must always hold
1. Once work settles, two records are in one group exactly when a chain of current identifiers
   connects them, and each group is on one node.
2. In a merger, the smaller group moves, unless the larger one's node lacks room.
3. No record is ever lost or listed twice. At every moment it's on one node, or in one saved message
   that's on its way to one. Making room, draining and a `move` never divide a group.
4. A cataloger's latest correction wins, in whatever order the corrections arrive. So does a node's
   last `resize`.
5. Apart from a `resize`, a node goes over its capacity only for records that every node has
   refused, and so never for a `move`.
6. Work settles. Overlapping mergers never wait for each other forever, and groups don't keep
   moving.
7. Once work settles, no node that's over capacity holds a group that another node has room for.
8. Once work settles, a drained node holds no records.
9. A `move` that overlaps nothing else brings its record to the node that it names, if that has room
   for the record's whole group, whatever the faults.
10. No instruction is ever lost to a line break without a warning.
11. A record's earlier `move` never takes effect after its later one, whatever the faults.
12. The report's nth search row answers the nth `search` line. A slow search holds up no other.

## Other rules
- If the larger group's node lacks room for a merger, the larger moves to the smaller's node. If
  that lacks room too, both move to a third node. If no node has room, the larger's node is the last
  resort, and goes over capacity.
- Of two groups of one size, the one on the node that was declared first stays.
- Room that a node has promised to one merger or move isn't free for another.
- A full node passes a new record on to the next one with room, and is the last resort if there's
  none. That isn't counted as travel, and nor is a parcel that's sent again.
- The parts of a split group stay where they are, unless their node has to make room or is drained.
- Only the records that have arrived make a node hand groups over, not those on their way to it.
- A node hands over one group at a time. If the next is in a merger, the node waits for that to end.
  It also waits for a node that's down to answer, and doesn't skip it.
- A group stays if, by the time a home is found, its node fits or it's no longer the next to go.
- A node's room is judged when it's asked. If several want the same room, the first to ask gets it.
  If all refuse a group, but one has reported room since, they're all asked again.
- A `move` waits for its group's merger or earlier move, and takes the group as it is by then. But
  if it finds its record on the node that it names, it only waits for a move of that same record
  that has begun. Otherwise it's over at once, even if the record is about to leave with its group.
- A `move` has begun once it has locked its group. It's only dropped if a later move of its record
  has begun first, or has found the record on the node that it names. It stays dropped even if the
  later one is turned down.
- A node that has been drained by the time that it's asked turns a `move` down.
- A node is in service until its `drain` reaches it. A group that it accepted before then still
  comes, and is handed on.
- A search during a merger finds the record's old group or its new one, never part of either.
- A search finds the group as it is when the search reaches it. So one that was held up can show a
  later state than the row below it does.
- A record can lose all its identifiers, but it can't be deleted. Names and identifiers are compared
  exactly as they're spelled.
- A node that crashes loses its memory and whatever it hadn't sent yet. It keeps its disk, which it
  writes a whole step at a time, and it always comes back.
- Nothing is resent to a node while it's down. Resends begin again as it restarts.
- The catalogers' desk uses the same faulty network as the nodes, but never crashes.
