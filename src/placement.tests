// The nodes that are asked if none has room, ending with the one that has to accept.
fn hosts(take round: Round, drained: [NodeId] = []) -> List<NodeId> {
  var asked: List<NodeId> = [round.host()]
  while round.answer(room: 0, incoming: 1, is_drained: drained.has(round.host()))
      is :pass_on(next) {
    round = next
    asked.push(round.host())
  }

  asked
}

fn side(node: NodeId, size: Size) -> Side { Side { node, group: 0, size } }

test "a merger asks the larger group's node, the smaller's, the rest, and the larger's again" {
  expect hosts(Merger.of(side(1, 2), side(3, 5)).round(5)) == [3, 1, 2, 4, 0, 3]
}

test "of two equal groups, the one on the lower-numbered node stays" {
  expect Merger.of(side(2, 4), side(1, 4)).larger.node == 1
  expect Merger.of(side(1, 4), side(2, 4)).larger.node == 1
}

test "a round can start anywhere, even if there's only one node" {
  expect hosts(Round.starting_at(1, 3)) == [1, 2, 0, 1]
  expect hosts(Round.starting_at(0, 1)) == [0, 0]
}

test "in place of a drained node, the last resort is the next one in service" {
  expect hosts(Round.starting_at(1, 3), drained: [1]) == [1, 2, 0, 1, 2]
  expect hosts(Round.starting_at(1, 3), drained: [1, 2]) == [1, 2, 0, 1, 2, 0]
  expect hosts(Round.starting_at(1, 3), drained: [0, 2]) == [1, 2, 0, 1]
  expect hosts(Merger.of(side(0, 2), side(1, 5)).round(3), drained: [1]) == [1, 0, 2, 1, 2]
}

test "an exact fit is accepted" {
  expect Round.starting_at(0, 2).answer(room: 3, incoming: 3, is_drained: false) is :accept
  expect Round.starting_at(0, 2).answer(room: 2, incoming: 3, is_drained: false) is :pass_on(_)
}
