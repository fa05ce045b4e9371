# Notes

## Rules that must always hold
1. Once work settles, two records are in one group exactly when a chain of current identifiers
   connects them, and each group is on one node.
2. In a merger, the smaller group moves, unless the larger one's node lacks room.
3. No record is ever lost or listed twice. At every moment it's on one node, or in one saved message
   that's on its way to one. Making room, draining and a `move` never divide a group.
4. Whatever the faults and the order of arrival, a record's latest correction wins, and so does a
   node's last `resize`. A record's earlier `move` never takes effect after its later one.
5. Apart from a `resize`, a node goes over its capacity only for records that every node has
   refused, and so never for a `move`.
6. Work settles. Overlapping mergers never wait for each other forever, and groups don't keep
   moving.
7. Once work settles, a drained node holds no records, and no node that's over capacity holds a
   group that another node has room for.
8. A `move` that overlaps nothing else brings its record to the node that it names, if that has room
   for the record's whole group, whatever the faults.
9. No instruction is ever lost to a line break without a warning.
10. The report's nth search row answers the nth `search` line. A slow search holds up no other.

## Other rules
- A record can lose all its identifiers, but it can't be deleted. Names and identifiers are compared
  exactly as they're spelled.
- A full node passes a new record on to the next one with room, and is the last resort if there's
  none. That isn't counted as travel, and nor is a parcel that's sent again.
- If the larger group's node lacks room for a merger, the larger moves to the smaller's node. If
  that lacks room too, both move to a third node. If no node has room, the larger's node is the last
  resort, and goes over capacity. Of two groups of one size, the one on the node that was declared
  first counts as the larger.
- The parts of a split group stay where they are, unless their node has to make room or is drained.
- A node's room is judged when it's asked. The first to ask gets it, and room that has been promised
  isn't free for another.
- Only the records that have arrived make a node hand groups over, not those on their way to it. If
  the next group to go is in a merger, the node waits for that to end. A group stays if, by the time
  a home is found, its node fits or it's no longer the next to go.
- A node that offers a group waits for a node that's down to answer, and doesn't skip it. If all
  refuse the group, but one has reported room since, they're all asked again.
- A node is in service until its `drain` reaches it. A group that it accepted before then still
  comes, and is handed on. A `move` that asks it afterwards is turned down.
- A `move` waits for its group's merger or earlier move, and has begun once it locks the group as it
  is by then. If it finds its record on the node that it names, it only waits for a move of that
  same record that has begun. Otherwise it's over at once, even if the record is about to leave with
  its group. A move is only overtaken if a later one of its record begins first, or finds the record
  on the node that it names, and it stays dropped even if the later one is turned down.
- A search finds the group as it is when the search reaches it. During a merger that's the old group
  or the new one, never part of either, and a search that was held up can show a later state than
  the row below it does.
- A node that crashes loses its memory and whatever it hadn't sent yet. It keeps its disk, which it
  writes a whole step at a time, and it always comes back. Nothing is resent to it until it does.
- The catalogers' desk uses the same faulty network as the nodes, but never crashes.
