import server/scenarios { CommandResult, run_command, write_file }

const library: Str = embed "../examples/library.txt"
const hamlet: Str = embed "../examples/hamlet.txt"
const readme: Str = embed "../README.md"
const calm = "--loss 0 --repeats 0 --delay 1 --crashes 0"
const rough = "--seed 7 --loss 40 --repeats 20 --delay 50 --crashes 25"

fn with_tool(scene: fn()) {
  scenarios.run(main, autostart: false, files: [("library.txt", library)], scene)
}

// Runs a scenario with `--brief`, and returns the report up to its line about the final check.
fn brief(input: Str, options: Str = "") -> Text {
  result = run_command("run - --brief {options}".trim(), input: input)
  expect result.exit_code == 0
  checked = "\n\nChecked: each record is listed once, and the groups match the identifiers\n"
  result.stdout.strip_suffix(checked) else result.stdout
}

// The trace's lines, without their times.
fn story(input: Str) -> List<Text> {
  output = run_command("run - --trace {calm}", input: input).stdout
  output.cut_text("\n\n").0.lines().map(line => "{line[8..]}")
}

// --- The report and the options

test "README.md shows its scenario and the report as they are" with scenarios {
  with_tool(() => {
    expect readme.contains("```\n{hamlet}```")
    expect readme.contains("```\n{run_command("run -", input: hamlet).stdout}```")
  })
}

test "reports the groups, their homes and the travel" with scenarios {
  with_tool(() => {
    result = run_command("run library.txt --seed {each(1..4)}")
    expect result.exit_code == 0
    expect result.stdout.starts_with("""
      Home   Size  Group
      north     4  amleto hamlet-1603 hamlet-arden hamlet-folio
      south     1  cookbook
      south     3  emma-1816 emma-norton emma-penguin

      Node   Records  Capacity
      north        4         6
      south        4         4
      annex        0         3

      Traveled: 4 records, making 4 trips in 2 parcels
      """)
  })
}

test "a brief report lacks just the lines on packets and crashes" with scenarios {
  command = "run library.txt {each("", "--trace")}"
  with_tool(() => {
    full = run_command(command).stdout
    kept = full.lines().filter(line => line.cut(':').0 is not "Packets" | "Crashes")
    expect kept.size == full.lines().size - 2
    expect run_command("{command} --brief") == CommandResult { stdout: kept.join("\n") + "\n" }
  })
}

test "a seed fixes the run" with scenarios {
  with_tool(() => {
    expect run_command("run library.txt --seed 7") == run_command("run - --seed 7", input: library)
    expect run_command("run library.txt --seed 7") != run_command("run library.txt --seed 8")
  })
}

test "each fault happens just when its option asks for it" with scenarios {
  fault = each("none", "loss", "repeats", "delay", "crashes")
  options = ["loss", "repeats", "delay", "crashes"].map(name => {
    "--{name} {if name == fault { 50 } else { Int(name == "delay") }}"
  })

  with_tool(() => {
    report =
      run_command("run - {options.join(" ")}", input: library.replace("\ncrash", "\n#")).stdout
    expect report.contains(", 0 lost") == (fault != "loss")
    expect report.contains(", 0 repeated") == (fault != "repeats")
    expect report.contains(", 0 out of order") == (fault != "delay")
    expect report.contains("Crashes: 0\n") == (fault != "crashes")
  })
}

test "says which node is over capacity, and counts each trip of a record" with scenarios {
  input = "node a 2\nnode b 3\nadd p a x\nadd q b x\nsettle\nadd r b x\nsettle\nadd s a x"
  with_tool(() => {
    lines = run_command("run - {calm}", input: input).stdout.lines().map(line => "{line}")
    expect lines.has("b           4         3  over capacity")
    expect lines.has("Traveled: 3 records, making 4 trips in 3 parcels")
  })
}

// --- Mergers and corrections

test "the larger group moves to the smaller's node if its own lacks room" with scenarios {
  with_tool(() => {
    expect brief("""
      node a 5
      node b 4
      add p a i
      add q a i
      add x b j
      add y b j
      add z b j
      settle
      correct p i j
      """)
      == """
        Home  Size  Group
        a        5  p q x y z

        Node  Records  Capacity
        a           5         5
        b           0         4

        Traveled: 3 records, making 3 trips in 1 parcel
        """
  })
}

test "both groups move to a third node, and stay there when they split" with scenarios {
  with_tool(() => {
    expect brief(
      """
        node a 4
        node b 4
        node c 5
        add p a i
        add q a i
        add x b j
        add y b j
        add z b j
        settle
        correct p i j
        settle
        search q
        settle
        correct p i
        """,
      rough,
    ) == """
      Search  Answered by  Result
      q       c            p q x y z

      Home  Size  Group
      c        2  p q
      c        3  x y z

      Node  Records  Capacity
      a           0         4
      b           0         4
      c           5         5

      Traveled: 5 records, making 5 trips in 2 parcels
      """
  })
}

test "a merger that fits nowhere overfills the larger group's node" with scenarios {
  with_tool(() => {
    expect brief("""
      node a 4
      node b 4
      node c 4
      add p a i
      add q a i
      add x b j
      add y b j
      add z b j
      settle
      correct p i j
      """)
      == """
        Home  Size  Group
        b        5  p q x y z

        Node  Records  Capacity
        a           0         4
        b           5         4  over capacity
        c           0         4

        Traveled: 2 records, making 2 trips in 1 parcel
        """
  })
}

test "a tie goes to the node that was declared first, and spelling is exact" with scenarios {
  with_tool(() => {
    expect brief("""
      node west 9
      node east 9
      add x east isbn:1
      add y west isbn:2
      add Y east ISBN:1
      settle
      correct y isbn:1
      """)
      == """
        Home  Size  Group
        west     2  x y
        east     1  Y

        Node  Records  Capacity
        west        2         9
        east        1         9

        Traveled: 1 record, making 1 trip in 1 parcel
        """
  })
}

test "a group holds together until its last chain is withdrawn" with scenarios {
  with_tool(() => {
    expect brief("""
      node a 9
      add x a i j
      add y a j k
      add z a k i
      settle
      correct x j
      settle
      search x
      settle
      correct y
      """)
      == """
        Search  Answered by  Result
        x       a            x y z

        Home  Size  Group
        a        1  x
        a        1  y
        a        1  z

        Node  Records  Capacity
        a           3         9

        Traveled: 0 records, making 0 trips in 0 parcels
        """
  })
}

test "a record's last correction wins, and so does a node's last resize" with scenarios {
  with_tool(() => {
    expect brief(
      """
        node a 9
        add x a i
        add y a j
        add z a k
        settle
        crash a 300
        correct x j
        resize a 1
        correct x
        correct x k
        resize a 3
        """,
      rough,
    ) == """
      Home  Size  Group
      a        2  x z
      a        1  y

      Node  Records  Capacity
      a           3         3

      Traveled: 0 records, making 0 trips in 0 parcels
      """
  })
}

// --- Making room and draining

test "an unrelated group moves to make room for a merger" with scenarios {
  with_tool(() => {
    expect brief("""
      node a 2
      node b 2
      add h1 a isbn:1
      add x a
      add h2 b
      add y b
      settle
      correct h2 isbn:1
      """)
      == """
        Home  Size  Group
        a        2  h1 h2
        b        1  x
        b        1  y

        Node  Records  Capacity
        a           2         2
        b           2         2

        Traveled: 2 records, making 2 trips in 2 parcels
        """
  })
}

test "a node that shrinks hands its smallest groups to the next nodes with room" with scenarios {
  with_tool(() => {
    expect brief("""
      node a 3
      node b 6
      node c 1
      add e1 b isbn:2
      add e2 b isbn:2
      add e3 b isbn:2
      add r b
      add q b
      add p b
      settle
      resize b 4
      """)
      == """
        Home  Size  Group
        a        1  q
        b        3  e1 e2 e3
        b        1  r
        c        1  p

        Node  Records  Capacity
        a           1         3
        b           4         4
        c           1         1

        Traveled: 2 records, making 2 trips in 2 parcels
        """
  })
}

test "a spare machine takes a group once it arrives" with scenarios {
  with_tool(() => {
    expect brief("""
      node a 2
      node spare 0
      add h1 a isbn:1
      add h2 a isbn:1
      add h3 a isbn:1
      add x a
      settle
      search x
      settle
      resize spare 1
      settle
      search x
      """)
      == """
        Search  Answered by  Result
        x       a            x
        x       spare        x

        Home   Size  Group
        a         3  h1 h2 h3
        spare     1  x

        Node   Records  Capacity
        a            3         2  over capacity
        spare        1         1

        Traveled: 1 record, making 1 trip in 1 parcel
        """
  })
}

test "a node makes room when a merger frees some elsewhere, on a rough network" with scenarios {
  with_tool(() => {
    expect brief(
      """
        node a 4
        node b 2
        node c 2
        add e1 a isbn:2
        add e2 a isbn:2
        add d1 a isbn:3
        add d2 a isbn:3
        add m1 b isbn:4
        add m2 c
        settle
        resize a 3
        settle
        correct m2 isbn:4
        """,
      rough,
    ) == """
      Home  Size  Group
      a        2  e1 e2
      b        2  m1 m2
      c        2  d1 d2

      Node  Records  Capacity
      a           2         3
      b           2         2
      c           2         2

      Traveled: 3 records, making 3 trips in 2 parcels
      """
  })
}

test "a drained node empties through a crash, and still passes requests on" with scenarios {
  with_tool(() => {
    expect brief(
      """
        node a 9
        node b 3
        node c 4
        add x a
        add e1 a isbn:2
        add e2 a isbn:2
        add h1 a isbn:1
        add h2 a isbn:1
        add h3 a isbn:1
        settle
        drain a
        wait 30
        crash a 200
        settle
        add n a
        correct h3 isbn:9
        settle
        search h1
        """,
      rough,
    ) == """
      Search  Answered by  Result
      h1      b            h1 h2

      Home  Size  Group
      b        2  h1 h2
      b        1  h3
      c        2  e1 e2
      c        1  n
      c        1  x

      Node  Records  Capacity
      a           0         0  drained
      b           3         3
      c           4         4

      Traveled: 6 records, making 6 trips in 3 parcels
      """
  })
}

test "a drained group that fits nowhere goes to the next node, which makes room" with scenarios {
  with_tool(() => {
    expect brief("""
      node a 3
      node b 2
      node c 3
      add x a
      add y a
      add h1 c isbn:1
      add h2 c isbn:1
      add h3 c isbn:1
      settle
      drain c
      """)
      == """
        Home  Size  Group
        a        3  h1 h2 h3
        b        1  x
        b        1  y

        Node  Records  Capacity
        a           3         3
        b           2         2
        c           0         0  drained

        Traveled: 5 records, making 5 trips in 3 parcels
        """
  })
}

test "a drained node is never the last resort for a new record" with scenarios {
  with_tool(() => {
    expect brief("""
      node a 1
      node b 2
      node c 1
      add p a
      add q c
      drain b
      settle
      add r b
      """)
      == """
        Home  Size  Group
        a        1  p
        c        1  q
        c        1  r

        Node  Records  Capacity
        a           1         1
        b           0         0  drained
        c           2         1  over capacity

        Traveled: 0 records, making 0 trips in 0 parcels
        """
  })
}

// --- Moves

test "a record is moved by hand, and is found in its new home" with scenarios {
  with_tool(() => {
    expect brief("""
      node a 2
      node b 2
      add x a isbn:1
      add y a isbn:2
      settle
      move x b
      settle
      search x
      """)
      == """
        Search  Answered by  Result
        x       b            x

        Home  Size  Group
        a        1  y
        b        1  x

        Node  Records  Capacity
        a           1         2
        b           1         2

        Traveled: 1 record, making 1 trip in 1 parcel
        """
  })
}

test "a move does nothing if the record is already there, or the node is full" with scenarios {
  with_tool(() => {
    expect brief("""
      node a 2
      node b 1
      add x a
      add y b
      settle
      move x a
      move y b
      settle
      move x b
      settle
      resize b 2
      """)
      == """
        Home  Size  Group
        a        1  x
        b        1  y

        Node  Records  Capacity
        a           1         2
        b           1         2

        Traveled: 0 records, making 0 trips in 0 parcels
        """
  })
}

test "an overfull node uses the room that a move leaves behind" with scenarios {
  with_tool(() => {
    expect brief(
      """
        node a 3
        node b 3
        node c 1
        add h1 a isbn:1
        add h2 a isbn:1
        add h3 a isbn:1
        add x b
        settle
        resize a 2
        settle
        move x c
        """,
      rough,
    ) == """
      Home  Size  Group
      b        3  h1 h2 h3
      c        1  x

      Node  Records  Capacity
      a           0         2
      b           3         3
      c           1         1

      Traveled: 4 records, making 4 trips in 2 parcels
      """
  })
}

test "a move finds a record that was passed on, through a crash" with scenarios {
  with_tool(() => {
    expect brief(
      """
        node a 0
        node b 1
        node c 1
        add x a
        move x c
        crash c 200
        correct x isbn:9
        settle
        search x
        settle
        move x b
        settle
        search x
        """,
      rough,
    ) == """
      Search  Answered by  Result
      x       c            x
      x       b            x

      Home  Size  Group
      b        1  x

      Node  Records  Capacity
      a           0         0
      b           1         1
      c           0         1

      Traveled: 1 record, making 2 trips in 2 parcels
      """
  })
}

test "a moved record isn't pinned against a merger or a drain" with scenarios {
  with_tool(() => {
    expect brief("""
      node a 4
      node b 4
      node c 4
      add h1 a isbn:1
      add h2 a isbn:1
      add y a
      add x b
      settle
      move x c
      move y c
      settle
      correct x isbn:1
      settle
      drain c
      """)
      == """
        Home  Size  Group
        a        3  h1 h2 x
        a        1  y

        Node  Records  Capacity
        a           4         4
        b           0         4
        c           0         0  drained

        Traveled: 2 records, making 4 trips in 4 parcels
        """
  })
}

test "a move can be taken back while it waits for a node that's down" with scenarios {
  with_tool(() => {
    expect brief("""
      node a 2
      node b 2
      add x a
      settle
      crash b 1000
      move x b
      wait 500
      move x a
      """)
      == """
        Home  Size  Group
        a        1  x

        Node  Records  Capacity
        a           1         2
        b           0         2

        Traveled: 1 record, making 2 trips in 2 parcels
        """
  })
}

test "a later move is judged after one that has begun, and may be turned down" with scenarios {
  with_tool(() => {
    expect brief(
      """
        node a 2
        node b 2
        node c 1
        add x a i
        add y a i
        settle
        crash b 5000
        move x b
        wait 2000
        move x a
        settle
        search y
        settle
        crash b 5000
        move y b
        wait 2000
        move y c
        """,
      rough,
    ) == """
      Search  Answered by  Result
      y       a            x y

      Home  Size  Group
      b        2  x y

      Node  Records  Capacity
      a           0         2
      b           2         2
      c           0         1

      Traveled: 2 records, making 6 trips in 3 parcels
      """
  })
}

// --- Searches

test "reports what searches found" with scenarios {
  input = "node a 9\nnode b 9\nadd p a x\nadd q b x\nsearch q\nsettle\nsearch q"
  with_tool(() => {
    expect run_command("run - {calm}", input: input).stdout.starts_with("""
      Search  Answered by  Result
      q       b            q
      q       a            p q

      Home
      """)
  })
}

test "searches are listed in the order of their lines, though one node is slow" with scenarios {
  with_tool(() => {
    expect brief("""
      node a 9
      node b 9
      add x a
      add y b j
      add z b j
      settle
      crash a 500
      search x
      search z
      wait 100
      search x
      search y
      """)
      == """
        Search  Answered by  Result
        x       a            x
        z       b            y z
        x       a            x
        y       b            y z

        Home  Size  Group
        a        1  x
        b        2  y z

        Node  Records  Capacity
        a           1         9
        b           2         9

        Traveled: 0 records, making 0 trips in 0 parcels
        """
  })
}

test "a late answer stays in its own row, and doesn't read as a split" with scenarios {
  input = "node a 9\nnode b 9\nadd x a i\nadd y b j\nadd z b j\nsettle\n"
    + "search x\nwait 10\ncorrect x j\nwait 50\nsearch x"
  with_tool(() => {
    expect brief(input, "--seed 112 --loss 40").starts_with("""
      Search  Answered by  Result
      x       a            x
      x       b            x y z

      """)
  })
}

// --- The trace

test "the trace tells what the nodes did" with scenarios {
  with_tool(() => {
    expect story("node a 1\nnode b 2\nadd p a x\nsettle\nadd q b x\nsettle\ncrash a 5\ncorrect p")
      == [
        "a admits p",
        "b admits q",
        "a has no room for 1 record",
        "a ships p to b",
        "b unpacks 1 record, making a group of 2",
        "a crashes, and is down for 5 ticks",
        "b corrects p",
        "b splits a group into 1 + 1",
      ]
  })
}

test "the trace tells of local and overlapping mergers" with scenarios {
  with_tool(() => {
    expect story("node a 9\nadd p a x\nadd q a x\nadd r a x").last()
      == "a merges its own groups of 2 and 1"
    expect story("node a 9\nnode b 9\nadd p a x y\nadd q b x y")
      .has("a tells q to back off, as p's group is busy")
  })
}

test "the trace doesn't speak of a merger when a move holds a group up" with scenarios {
  input = "node a 9\nnode b 9\nnode c 9\nadd x a i\nadd y c j\nsettle\n"
    + "crash b 1000\nmove x b\nwait 10\ncorrect y i"
  with_tool(() => {
    expect story(input).filter(line => line.contains("back off"))
      == ["a tells y to back off, as x's group is busy"]
  })
}

test "the trace tells of a resize, which waits for a node that's down" with scenarios {
  with_tool(() => {
    expect story("node a 1\nnode b 1\nadd p a\nsettle\nresize a 0\ncrash a 50") == [
      "a admits p",
      "a crashes, and is down for 50 ticks",
      "a is resized to hold 0 records",
      "a has no room for 1 record",
      "a ships p to b",
      "b unpacks 1 record, making a group of 1",
    ]
  })
}

test "the trace tells of a drain, and of a merger that passes over the drained node"
    with scenarios {
  input = "node a 2\nnode b 1\nnode c 0\nadd p a x\nadd q a x\nadd r b\nsettle\n"
    + "correct r x\nwait 4\ndrain a"
  with_tool(() => {
    expect story(input)[5..12] == [
      "a has no room for 1 record",
      "b has no room for 2 records",
      "a is drained, and leaves service",
      "c has no room for 3 records",
      "a has no room for 1 record",
      "a ships p q to b",
      "b unpacks 2 records, making a group of 3",
    ]
  })
}

test "the trace tells how each move ends" with scenarios {
  input =
    "node a 2\nnode b 1\nnode c 2\nadd p a x\nadd q a x\nsettle\n" + "move p a\nmove p b\nmove q c"
  with_tool(() => {
    expect story(input)[3..] == [
      "a already has p, so there's nothing to move",
      "b turns down the move of p, as it has no room for 2 records",
      "c accepts the move of q, and sends for 2 records",
      "a ships p q to c",
      "c unpacks 2 records, making a group of 2",
    ]
  })
}

test "the trace tells of a move that's overtaken" with scenarios {
  input = "node a 1\nnode b 1\nnode c 1\nadd x a\nsettle\nmove x b\nmove x c\nmove x a"
  with_tool(() => {
    expect story(input)[1..] == [
      "b accepts the move of x, and sends for 1 record",
      "a ships x to b",
      "a drops the move of x to c, as a later move has overtaken it",
      "b unpacks 1 record, making a group of 1",
      "a accepts the move of x, and sends for 1 record",
      "b ships x to a",
      "a unpacks 1 record, making a group of 1",
    ]
  })
}

test "the trace gives each event's time, and comes before the report" with scenarios {
  input = "node a 1\nnode b 1\nnode c 1\nadd x a\nsettle\nmove x b\nmove x c\nmove x a\n"
  with_tool(() => {
    expect brief(input, "--trace {calm}") == """
           1  a admits x
           5  b accepts the move of x, and sends for 1 record
           6  a ships x to b
           6  a drops the move of x to c, as a later move has overtaken it
           7  b unpacks 1 record, making a group of 1
           8  a accepts the move of x, and sends for 1 record
           9  b ships x to a
          10  a unpacks 1 record, making a group of 1

      Home  Size  Group
      a        1  x

      Node  Records  Capacity
      a           1         1
      b           0         1
      c           0         1

      Traveled: 1 record, making 2 trips in 2 parcels
      """
  })
}

// --- Bad input

test "refuses bad input" with scenarios {
  with_tool(() => {
    expect run_command("run -", input: "node a 1\nadd r b")
      == CommandResult { exit_code: 2, stderr: "editions: line 2: there's no node \"b\"\n" }
    expect run_command("run - --brief", input: "node a 2\nnode b 2\ndrain a\ndrain b\n")
      == CommandResult {
        exit_code: 2,
        stderr: "editions: line 4: node \"b\" is the last one in service\n",
      }

    expect run_command("run x")
      == CommandResult { exit_code: 2, stderr: "editions: \"x\": no such file or folder\n" }
    write_file("latin1.txt", [0xe9])
    expect run_command("run latin1.txt")
      == CommandResult { exit_code: 2, stderr: "editions: the scenario isn't UTF-8\n" }
    expect run_command("run library.txt --loss 100").exit_code == 2
    expect run_command("run library.txt --delay 0").exit_code == 2
  })
}

test "refuses a move of a record that hasn't been added, or to a node that's unknown or drained"
    with scenarios {
  (lines, complaint) = each(
    ("move x b\nadd x a", `line 3: no record "x" has been added`),
    ("add x a\nmove x c", `line 4: there's no node "c"`),
    ("add x a\ndrain b\nmove x b", `line 5: node "b" is already drained`),
  )

  with_tool(() => {
    expect run_command("run - --brief", input: "node a 2\nnode b 2\n{lines}\n")
      == CommandResult { exit_code: 2, stderr: "editions: {complaint}\n" }
  })
}

test "refuses to resize a drained node" with scenarios {
  with_tool(() => {
    expect run_command("run - --brief", input: "node a 2\nnode b 2\ndrain a\nadd x a\nresize a 5\n")
      == CommandResult { exit_code: 2, stderr: "editions: line 5: node \"a\" is already drained\n" }
  })
}

test "refuses an identifier that's written as two words" with scenarios {
  (lines, number, word) = each(
    ("add x a OCLC #1\nadd y a OCLC #2", 2, "#1"),
    ("add x a \"OCLC 1\"\nadd y a \"OCLC 2\"", 2, "\"OCLC"),
    ("add x a oclc:1\ncorrect x \"OCLC 1\"", 3, "\"OCLC"),
  )

  complaint = "an identifier is one word, such as oclc:1, so {word} isn't allowed here"
  with_tool(() => {
    expect run_command("run - --brief", input: "node a 9\n{lines}\n")
      == CommandResult { exit_code: 2, stderr: "editions: line {number}: {complaint}\n" }
  })
}

test "other comments may hold any words, and an identifier may have a # inside it" with scenarios {
  input = "#1 spare\r\nnode a 9 #2\r\nadd x a call#2 # 1 \"OCLC 1\" #3\r\n"
    + "add y a call#2 #note\r\nadd z a call#3\r\n"
  with_tool(() => {
    expect brief(input) == """
      Home  Size  Group
      a        2  x y
      a        1  z

      Node  Records  Capacity
      a           3         9

      Traveled: 0 records, making 0 trips in 0 parcels
      """
  })
}

test "refuses a file with mixed line endings" with scenarios {
  (input, number) = each(
    ("node a 9\nadd x a i\radd y a j\r", 2),
    ("node a 9\nadd x a i\n# page two\u{c}add y a j\n", 3),
  )

  complaint = "a line can only end with a line feed, or a carriage return and a line feed"
  with_tool(() => {
    expect run_command("run - --brief", input: input)
      == CommandResult { exit_code: 2, stderr: "editions: line {number}: {complaint}\n" }
  })
}

// --- Generated scenarios

test "a generated scenario ends with one group for each work" with scenarios {
  with_tool(() => {
    plan = run_command("generate --works 3 --records 9 --mistakes 50 --seed {each(1..4)}").stdout
    expect plan.starts_with("node n0 6\n") and plan.contains("\ncorrect ")
    result = run_command("run -", input: plan)
    expect result.exit_code == 0
    for work in 0..3 {
      expect result.stdout.contains(" 3  w{work}e0 w{work}e1 w{work}e2\n")
    }
  })
}

test "generated nodes can be given a capacity" with scenarios {
  with_tool(() => {
    expect run_command("generate --nodes 2 --capacity 7").stdout
      .starts_with("node n0 7\nnode n1 7\nadd")
  })
}
