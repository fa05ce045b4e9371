// Each line is a record's id and then its identifiers.
fn sets_of(lines: Str) -> Text {
  records = lines.split(',').map(line => {
    words = line.words().map(word => "{word}")
    Record { id: words[0], identifiers: words[1..] }
  })

  connected_sets(records).map(set => set.map(record => record.id).join(" ")).join(", ")
}

test sets_of {
  "a, b"                   => "a, b"
  "a x, b y, c x"          => "a c, b"
  "a x, b z, c x y, d y z" => "a b c d"
  "a x y, b y z, c z x, d" => "a b c, d"
}

expect connected_sets([]).is_empty()
