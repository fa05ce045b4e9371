# Notes

## Open questions about the spec
- **What if the larger group's node lacks room?** The spec only says that the smaller group needn't
  move then. Here the larger moves to the smaller's node. If that lacks room too, both move to a
  third node.
- **What if no node has room?** The spec makes no exception to "each on one node", so capacity gives
  way. The smaller group moves, and the report says that its new node is over capacity. Unrelated
  groups are never moved to make room.
- **Does "separate them again" mean onto different machines?** Here it means into different groups.
  They stay where they are, unless their node is over capacity and another has room.
- **What does a crash destroy?** Here a node loses its memory and whatever it hadn't sent yet. It
  keeps its disk, which it writes a whole step at a time, and it always comes back.

## Rules that must always hold
1. Once work settles, two records are in one group exactly when a chain of current identifiers
   connects them, and each group is on one node.
2. In a merger, the smaller group moves, unless the larger one's node lacks room.
3. No record is ever lost or listed twice. At every moment it's on one node, or in one saved message
   that's on its way to one.
4. A cataloger's latest correction wins, in whatever order the corrections arrive.
5. A node goes over its capacity only for records that every node has refused.
6. Work settles. Overlapping mergers never wait for each other forever.
