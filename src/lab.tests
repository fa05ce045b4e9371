// A few nodes whose messages are delivered by hand, in whatever order a test chooses.
import ./messages { Message }
import ./model
import ./node { Node }
import ./placement { NodeId, Round }
import ./records { Record, RecordId }

data Letter { from: NodeId, to: NodeId, message: Message }

pub type Lab {
  nodes: List<Node>,
  mail: List<Letter> = [],
  catalog: Map<RecordId, Record> = Map(),  // the latest version of each record
  added_at: Map<RecordId, NodeId> = Map(),
}

pub fn Lab.new(capacities: [Size]) -> Lab {
  Lab { nodes: List.filled_by(capacities.size, id => Node(id, capacities.size, capacities[id])) }
}

// `line` is the record's id and then its identifiers.
fn parse(line: Str) -> Record {
  words = line.words().map(word => "{word}")
  Record { id: words[0], identifiers: words[1..] }
}

// Adds records, which are separated by commas.
pub fn Lab.add(edit self, to: NodeId, lines: Str) {
  for line in lines.split(',') {
    record = parse(line)
    @catalog[record.id] = record
    @added_at[record.id] = to
    @mail.push(Letter {
      from: @nodes.size,
      to,
      message: :admit(record, Round.starting_at(to, @nodes.size)),
    })
  }
}

pub fn Lab.correct(edit self, line: Str) {
  var record = parse(line)
  record.version = @catalog[record.id].version + 1
  @catalog[record.id] = record
  @mail.push(Letter {
    from: @nodes.size,
    to: @added_at[record.id],
    message: :about(record.id, :correct(record)),
  })
}

fn Lab.deliver(edit self, at: Int) {
  letter = @mail.remove(at)
  step = @nodes[letter.to].receive(letter.message)
  for sent in step.sends {
    @mail.push(Letter { from: letter.to, to: sent.to, message: sent.message })
  }

  @expect_each_record_once()
}

pub fn Lab.settle(edit self) {
  while not @mail.is_empty() { @deliver(0) }
  @expect_settled()
}

// Each node's groups, as in "a+b c | d".
pub fn Lab.layout(self) -> Text { @nodes.map(node => groups_on(node).join(" ")).join(" | ") }

fn groups_on(node: Node) -> List<Text> {
  node.shelf.groups().map(group => node.shelf.ids_in(group).sorted().join("+")).sorted()
}

fn Lab.shelved(self) -> List<Record> {
  @nodes.flat_map(node => node.shelf.groups().flat_map(group => node.shelf.records_in(group)))
}

fn Lab.expect_each_record_once(self) {
  found = @shelved().map(record => record.id) + @mail.flat_map(letter => letter.message.cargo())
  expect found.sorted() == @catalog.keys().sorted()
}

fn Lab.expect_settled(self) {
  expect @nodes.all(node => node.is_idle())
  for record in @shelved() { expect record == @catalog[record.id] }
  expected = model.expected_groups(@catalog.values().map(record => (record.id, record.identifiers)))
  expect @nodes.flat_map(groups_on).sorted() == expected
}
