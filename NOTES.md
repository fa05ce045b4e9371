# Notes

## Open questions about the spec
- **What if the larger group's node lacks room?** The spec only says that the smaller group needn't
  move then. Here the larger moves to the smaller's node. If that lacks room too, both move to a
  third node.
- **What if no node has room?** The spec makes no exception to "each on one node", so capacity gives
  way. The smaller group moves, and the report says that its new node is over capacity. Unrelated
  groups are never moved to make room.
- **Does "separate them again" mean onto different machines?** Here it means into different groups.
  They stay where they are, unless their node is over capacity and another has room.
- **What does a crash destroy?** Here a node loses its memory and whatever it hadn't sent yet. It
  keeps its disk, which it writes a whole step at a time, and it always comes back.
- **How large can a group be?** Here groups are taken to have a few thousand records at most. Each
  withdrawal regroups its whole group, so clearing a placeholder ISBN from 20,000 records takes 30
  seconds, and twice as many take four times as long. A node could search only near the withdrawn
  link instead. That needs an index of its identifiers, and the proof of a split would have to
  assume that the group was connected beforehand, which is only tested.

## Rules that must always hold
1. Once work settles, two records are in one group exactly when a chain of current identifiers
   connects them, and each group is on one node.
2. In a merger, the smaller group moves, unless the larger one's node lacks room.
3. No record is ever lost or listed twice. At every moment it's on one node, or in one saved message
   that's on its way to one.
4. A cataloger's latest correction wins, in whatever order the corrections arrive.
5. A node goes over its capacity only for records that every node has refused.
6. Work settles. Overlapping mergers never wait for each other forever.

## Other rules
- Of two groups of one size, the one on the node that was declared first stays.
- Groups merge two at a time, by their sizes at that moment. So homes and travel can vary with the
  seed, but the final groups can't.
- Room that a node has promised to one merger isn't free for another.
- A full node passes a new record on to the next one with room, and keeps it if there's none. That
  isn't counted as travel, and nor is a parcel that's sent again.
- When a group splits, its largest part always stays where it is. A node that's over capacity offers
  the other parts one at a time, smallest first, and stops as soon as it's within its capacity.
- A search during a merger finds the record's old group or its new one, never part of either.
- A record can lose all its identifiers, but it can't be deleted. Names and identifiers are compared
  exactly as they're spelled.
- Nothing is resent to a node while it's down. Resends begin again as it restarts.
- The catalogers' desk uses the same faulty network as the nodes, but never crashes.
