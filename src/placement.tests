// The nodes that are asked if none has room, ending with the one that has to accept.
fn hosts(take round: Round) -> List<NodeId> {
  var asked: List<NodeId> = [round.host()]
  while round.answer(room: 0, incoming: 1) is :pass_on(next) {
    round = next
    asked.push(round.host())
  }

  asked
}

fn side(node: NodeId, size: Size) -> Side { Side { node, group: 0, size } }

test "a merger asks the larger group's node, the smaller's, the rest, and the larger's again" {
  expect hosts(Merger.of(side(1, 2), side(3, 5)).round(5)) == [3, 1, 2, 4, 0, 3]
}

test "of two equal groups, the one on the lower-numbered node stays" {
  expect Merger.of(side(2, 4), side(1, 4)).larger.node == 1
  expect Merger.of(side(1, 4), side(2, 4)).larger.node == 1
}

test "a round can start anywhere, even if there's only one node" {
  expect hosts(Round.starting_at(1, 3)) == [1, 2, 0, 1]
  expect hosts(Round.starting_at(0, 1)) == [0, 0]
}

test "an exact fit is accepted" {
  expect Round.starting_at(0, 2).answer(room: 3, incoming: 3) is :accept
  expect Round.starting_at(0, 2).answer(room: 2, incoming: 3) is :pass_on(_)
}
