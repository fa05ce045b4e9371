test "reads each kind of line, and skips comments" {
  scenario = parse("""
    # Two nodes
    node east 5
    node west 0

    add emma west isbn:1 call#2  # a comment
    search emma
    crash west 7
    wait 20
    correct emma
    move emma east
    resize east 4294967295
    drain west
    settle
    """)

  expect scenario.nodes
    == [NodeSpec { name: "east", capacity: 5 }, NodeSpec { name: "west", capacity: 0 }]
  expect scenario.actions == [
    :add(Record { id: "emma", identifiers: ["isbn:1", "call#2"], version: 1 }, 1),
    :search("emma", 1),
    :crash(1, 7),
    :wait(20),
    :correct(Record { id: "emma", identifiers: [], version: 2 }, 1),
    :move("emma", 1, 0, 0),
    :resize(0, 4294967295),
    :drain(1),
    :settle,
  ]
}

fn complaint(text: Str) -> Text {
  _ = parse(text) catch e { return e.message }
  "none"
}

test complaint {
  ""                           => "the scenario has no nodes"
  "node a"                     => "line 1: expected node NAME CAPACITY"
  "node a -1"                  => `line 1: "-1" isn't a number from 0 to 4294967295`
  "node a 4294967296"          => `line 1: "4294967296" isn't a number from 0 to 4294967295`
  "node a 1\nnode a 2"         => `line 2: there's already a node "a"`
  "node a 1\nsettle\nnode b 1" => "line 3: the nodes have to come first"
  "node a 1\nadd r b"          => `line 2: there's no node "b"`
  "node a 1\nadd r a\nadd r a" => `line 3: there's already a record "r"`
  "node a 1\ncorrect r x"      => `line 2: no record "r" has been added`
  "node a 1\nresize a"         => "line 2: expected resize NODE CAPACITY"
  "node a 1\nresize b 1"       => `line 2: there's no node "b"`
  "node a 1\nresize a -1"      => `line 2: "-1" isn't a number from 0 to 4294967295`
  "node a\u{1b} 1"             => "line 1: a word has a control character in it"
}

fn complaint_about_words(line: Str) -> Text {
  complaint("node a 1\nadd r a\n{line}").trim_prefix("line 3: ")
}

// The first bad word is the one that's reported, and no complaint repeats a control character.
test complaint_about_words {
  "add s a #1 i\u{1b}" => "an identifier is one word, such as oclc:1, so #1 isn't allowed here"
  "add s a i\u{1b} #1" => "a word has a control character in it"
  "add s a #1\u{1b}"   => "a word has a control character in it"
  "correct r \"\u{1b}" => "a word has a control character in it"
  "burn\u{1b}"         => "a word has a control character in it"
  "burn r\u{1b}"       => "a word has a control character in it"
  "add #1"             => "an identifier is one word, such as oclc:1, so #1 isn't allowed here"
  "add s a #i\u{1b}"   => "none"
  "search r #1\u{1b}"  => "none"
  "search \"r"         => `no record ""r" has been added`
}

expect identifiers_read("correct r “OCLC 1”") == ["“OCLC", "1”"]

fn complaint_after_draining(line: Str) -> Text { complaint("node a 1\nnode b 1\ndrain a\n{line}") }

test complaint_after_draining {
  "drain"      => "line 4: expected drain NODE"
  "drain c"    => `line 4: there's no node "c"`
  "drain a"    => `line 4: node "a" is already drained`
  "resize a 1" => `line 4: node "a" is already drained`
  "drain b"    => `line 4: node "b" is the last one in service`
  "resize b 0" => "none"
  "add r a"    => "none"
  "crash a 1"  => "none"
}

fn complaint_about_moving(line: Str) -> Text { complaint_after_draining("add r a\n{line}") }

test complaint_about_moving {
  "move r"     => "line 5: expected move RECORD NODE"
  "move r b b" => "line 5: expected move RECORD NODE"
  "move s b"   => `line 5: no record "s" has been added`
  "move r c"   => `line 5: there's no node "c"`
  "move r a"   => `line 5: node "a" is already drained`
  "move r b"   => "none"
}

expect complaint("node a 1\ndrain a") == `line 2: node "a" is the last one in service`
expect complaint("burn r").starts_with(`line 1: "burn" isn't one of node, add, `)

// The identifiers that an `add` or a `correct` line gives its record, or none if it's refused.
fn identifiers_read(line: Str) -> List<Identifier>? {
  scenario = parse("node a 1\nadd r a\n{line}") catch e {
    expect e.message.starts_with("line 3: an identifier is one word")
    return none
  }

  :add(record, _) | :correct(record, _) = scenario.actions[1] else panic("{line} has no record")
  record.identifiers
}

test "an identifier is read whole or refused, and is never cut short" (number: u32) {
  start = each("add s a", "correct r")
  (before, after) = (each("", "isbn:1"), each("", "lccn:2"))
  (identifier, is_allowed) = each(
    ("oclc:{number}", true),
    ("call#{number}", true),
    ("{number}\"", true),
    ("OCLC #{number}", false),
    ("OCLC\t#{number}b", false),
    ("#{number}", false),
    ("\"OCLC {number}\"", false),
    ("\"OCLC # {number}\"", false),
    ("\" {number}\"", false),
  )

  written = [before, identifier, after].filter(each => not each.is_empty()).map(each => "{each}")
  read = identifiers_read("{start} {written.join(" ")}{each("", " # note")}")
  expect read == if is_allowed { written } else { none }
}

table Mark | text: Str {
  letter   | "n"
  digit    | "7"
  hash     | "#"
  quote    | "\""
  space    | " "
}

test "a comment changes nothing, unless it could be the number of an identifier" (
  marks: List<Mark>,
) {
  line = each("", "node b 1", "add s a i", "correct r", "search r", "move r a", "wait 1")
  start = if line.starts_with("node") { "node a 1" } else { "node a 1\nadd r a" }
  comment = marks.map(mark => mark.text).join("")
  if line is "add s a i" | "correct r" and marks.first() == :digit {
    expect identifiers_read("{line} #{comment}") is none
  } else {
    expect parse("{start}\n{line} #{comment}") == parse("{start}\n{line}")
  }
}

table Ending          | text: Str  | is_allowed: Bool {
  line_feed           | "\n"       | true
  return_and_feed     | "\r\n"     | true
  carriage_return     | "\r"       | false
  two_returns         | "\r\r\n"   | false
  form_feed           | "\u{c}"    | false
  vertical_tab        | "\u{b}"    | false
  next_line           | "\u{85}"   | false
  line_separator      | "\u{2028}" | false
  paragraph_separator | "\u{2029}" | false
}

table Line    | text: Str             | instructions: Int {
  blank       | " "                   | 0
  comment     | "# été \u{2026}"      | 0
  instruction | "correct r i"         | 1
  both        | "correct r i\t# note" | 1
}

test "every instruction is read, or else the first odd line break is reported" (
  lines: List<(Line, Ending)>,
  last: Line?,
) {
  text = "node a 1\r\nadd r a\n"
    + lines.map(((line, ending)) => "{line.text}{ending.text}").join("")
    + (last?.text else "")
  if lines.find_where(((_, ending)) => not ending.is_allowed) is some(at) {
    expect complaint(text).starts_with("line {3 + at}: a line can only end with a line feed")
  } else {
    expect parse(text).actions.size
      == 1 + lines.sum(((line, _)) => line.instructions) + (last?.instructions else 0)
  }
}
