import ./lab { node_holding }

test "postponed requests are taken up in the order that they came" {
  var node = node_holding(["a"], 9), sends = List<Envelope>()
  for record in ["p", "q", "r"] {
    sends.append(node.receive(:about("a", :link("x", Sighting { record, node: 1 }))).sends)
  }

  group = node.shelf.groups()[0]
  for _ in 0..3 { sends.append(node.receive(:release(group)).sends) }
  expect sends.map(sent => if sent.message is :about(id, :propose(_)) { id } else { "?" })
    == ["p", "q", "r"]
  expect node.is_idle()
}
