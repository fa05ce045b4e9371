// Reads a scenario: which nodes there are, and what happens to them.
import ./placement { NodeId }
import ./records { Identifier, Record, RecordId }

pub data Scenario { nodes: List<NodeSpec>, actions: List<Action> }

pub data NodeSpec { name: Text, capacity: Size }

// Catalogers don't know where a record has moved to, so they write to the node that it was added
// at.
pub type Action =
  | add(Record, via: NodeId)
  | correct(Record, via: NodeId)
  | search(RecordId, via: NodeId)
  | move(RecordId, via: NodeId, to: NodeId, number: Size)  // Each record's are numbered from 0.
  | resize(NodeId, capacity: Size)
  | drain(NodeId)
  | crash(NodeId, ticks: u32)
  | wait(ticks: u32)
  | settle

pub data Invalid { message: Text }

pub fn parse(text: Str) -> Scenario {
  var parser = Parser {}
  for index, line in text.lines() {
    parser.read_line(line) catch e { fail Invalid { message: "line {index + 1}: {e.message}" } }
  }

  if parser.capacities.is_empty() { fail Invalid { message: "the scenario has no nodes" } }
  nodes = parser.capacities.map((name, capacity) => NodeSpec { name, capacity })
  Scenario { nodes, actions: parser.actions }
}

data Added { via: NodeId, version: Int, moves: Size = 0 }

data Parser {
  capacities: Map<Text, Size> = Map(),  // A node's position here is its id.
  drained: Set<NodeId> = Set(),
  added: Map<RecordId, Added> = Map(),
  actions: List<Action> = [],
}

table Keyword | has_identifiers: Bool | usage: Str {
  node        | false                 | "node NAME CAPACITY"
  add         | true                  | "add RECORD NODE [IDENTIFIER...]"
  correct     | true                  | "correct RECORD [IDENTIFIER...]"
  search      | false                 | "search RECORD"
  crash       | false                 | "crash NODE TICKS"
  wait        | false                 | "wait TICKS"
  settle      | false                 | "settle"
  resize      | false                 | "resize NODE CAPACITY"
  drain       | false                 | "drain NODE"
  move        | false                 | "move RECORD NODE"
}

fn Parser.read_line(edit self, line: Str) {
  // This covers comments too, where a break would hide the next instruction.
  if line.chars.any(is_line_break) {
    fail Invalid {
      message: "a line can only end with a line feed, or a carriage return and a line feed",
    }
  }

  first = line.words().first() else return
  named = Keyword.from_name(first)
  has_identifiers = named?.has_identifiers else false
  words = words_before_comment(line, has_identifiers)
  if words.is_empty() { return }

  // The words are checked before the keyword is, since the complaints below repeat them.
  for word in words { check_word(word, has_identifiers) }
  keyword = named else {
    known = Keyword.all.map(each => each.name).join(", ")
    fail Invalid { message: "\"{first}\" isn't one of {known}" }
  }

  match (keyword, words[1..]) {
    (:node, [name, capacity]) => @declare_node(name, parse_number(capacity))
    (:add, [id, node, ..]) => @add(id, @node_named(node), words[3..])
    (:correct, [id, ..]) => @correct(id, words[2..])
    (:search, [id]) => @actions.push(:search(id, @record_named(id).via))
    (:move, [id, node]) => @move(id, node)
    (:resize, [node, capacity]) => @resize(node, parse_number(capacity))
    (:drain, [node]) => @drain(node)
    (:crash, [node, ticks]) => @actions.push(:crash(@node_named(node), parse_number(ticks)))
    (:wait, [ticks]) => @actions.push(:wait(parse_number(ticks)))
    (:settle, []) => @actions.push(:settle)
    else => fail Invalid { message: "expected {keyword.usage}" }
  }
}

fn is_line_break(char: Char) -> Bool {
  char is '\n' | '\r' | '\u{b}' | '\u{c}' | '\u{85}' | '\u{2028}' | '\u{2029}'
}

// Where identifiers are expected, a word such as `#1` begins no comment. It's kept, to be refused.
fn words_before_comment(line: Str, has_identifiers: Bool) -> List<Str> {
  var words = List<Str>()
  for word in line.words() {
    if word.starts_with("#") and not (has_identifiers and looks_like_part_of_identifier(word)) {
      break
    }

    words.push(word)
  }

  words
}

fn check_word(word: Str, has_identifiers: Bool) {
  // This comes first, since the next complaint repeats the word, which has to be safe to print.
  if word.chars.any(char => char.is_unsafe_to_print()) {
    fail Invalid { message: "a word has a control character in it" }
  }

  if has_identifiers and looks_like_part_of_identifier(word) {
    fail Invalid {
      message: "an identifier is one word, such as oclc:1, so {word} isn't allowed here",
    }
  }
}

// As in `"OCLC 1"` or `OCLC #1`. What's left of those would link unrelated records.
fn looks_like_part_of_identifier(word: Str) -> Bool {
  word.bytes is ['"', ..] | ['#', '0'..='9', ..]
}

fn to_identifiers(words: [Str]) -> List<Identifier> { words.map(word => "{word}") }

fn parse_number(word: Str) -> u32 {
  if word.to_u64() is some(wide) and u32.of(wide) is some(number) { return number }
  fail Invalid { message: "\"{word}\" isn't a number from 0 to {u32.max_value()}" }
}

fn Parser.declare_node(edit self, name: Str, capacity: Size) {
  if not @actions.is_empty() { fail Invalid { message: "the nodes have to come first" } }
  if @capacities.has(name) {
    fail Invalid { message: "there's already a node \"{name}\"" }
  }

  @capacities[name] = capacity
}

fn Parser.node_named(self, name: Str) -> NodeId {
  @capacities.position(name) else fail Invalid { message: "there's no node \"{name}\"" }
}

fn Parser.node_in_service(self, name: Str) -> NodeId {
  node = @node_named(name)
  if @drained.has(node) {
    fail Invalid { message: "node \"{name}\" is already drained" }
  }

  node
}

fn Parser.resize(edit self, name: Str, capacity: Size) {
  @actions.push(:resize(@node_in_service(name), capacity))
}

fn Parser.drain(edit self, name: Str) {
  node = @node_in_service(name)
  if @drained.size + 1 == @capacities.size {
    fail Invalid { message: "node \"{name}\" is the last one in service" }
  }

  @drained.add(node)
  @actions.push(:drain(node))
}

fn Parser.record_named(self, id: Str) -> edit Added fails Invalid {
  @added.get(id) else fail Invalid { message: "no record \"{id}\" has been added" }
}

fn Parser.add(edit self, id: Str, via: NodeId, words: [Str]) {
  if @added.has(id) {
    fail Invalid { message: "there's already a record \"{id}\"" }
  }

  record = Record { id, identifiers: to_identifiers(words) }
  @added[id] = Added { via, version: record.version }
  @actions.push(:add(record, via))
}

fn Parser.correct(edit self, id: Str, words: [Str]) {
  edit added = @record_named(id)
  added.version += 1
  record = Record { id, identifiers: to_identifiers(words), version: added.version }
  action = Action.correct(record, added.via)
  @actions.push(action)
}

fn Parser.move(edit self, id: Str, node: Str) {
  Added { via, moves, .. } = @record_named(id)
  @actions.push(:move(id, via, @node_in_service(node), moves))
  @added[id].moves += 1
}
