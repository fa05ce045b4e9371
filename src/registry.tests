fn Holders.gain(edit self, record: Str, version: Int = 1) -> List<Introduction> {
  @update(Notice { identifier: "x", record, version, is_held: true })
}

fn Holders.lose(edit self, record: Str, version: Int) -> List<Introduction> {
  @update(Notice { identifier: "x", record, version, is_held: false })
}

test "a new holder meets the one before it, and a withdrawal closes the gap" {
  var holders = Holders()
  expect holders.gain("a").is_empty()
  expect holders.gain("b") == [("a", "b")]
  expect holders.gain("c") == [("b", "c")]
  expect holders.gain("d") == [("c", "d")]
  expect holders.lose("b", 2) == [("a", "d"), ("d", "c")]
}

test "a notice that arrives after its own withdrawal is ignored" {
  var holders = Holders()
  expect holders.lose("a", 2).is_empty()
  expect holders.gain("a", 1).is_empty()
  expect holders.gain("b").is_empty()
}

test "a holder that regains an identifier is introduced again, even if the withdrawal is late" {
  var holders = Holders()
  expect holders.gain("a").is_empty()
  expect holders.gain("b") == [("a", "b")]
  expect holders.gain("a", 3) == [("b", "a")]
  expect holders.lose("a", 2).is_empty()
  expect holders.gain("c") == [("a", "c")]
}

test "identifiers are spread over all the nodes" {
  expect Set.of(List.filled_by(50, n => registrar_of("isbn:{n}", 5))).keys().sorted()
    == [0, 1, 2, 3, 4]
}
