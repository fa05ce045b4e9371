import ./audit
import ./messages { Sighting }
import ./model
import ./records { Record, RecordId }
import ./scenario { Scenario }

// Plays a scenario to its end, and calls `watch` after each thing that happens.
fn play<E>(plan: Scenario, faults: Faults, seed: Int, watch: fn(Cluster) fails E) -> Cluster {
  var cluster = Cluster(plan.nodes, faults, seed)
  cluster.run(plan.actions, watch)
  cluster
}

fn settle(text: Str, faults: Faults = Faults {}, seed: Int = 1) -> Cluster {
  play(scenario.parse(text), faults, seed, _ => {})
}

// Plays the scenario, but gives up once more than `limit` things have happened.
fn play_within(limit: Int, plan: Scenario, faults: Faults, seed: Int) {
  var happenings = 0
  cluster = play(plan, faults, seed, _ => {
    happenings += 1
    expect happenings <= limit
  })

  expect audit.find_fault(cluster, plan.actions) is none
}

fn lone_node(faults: Faults, seed: Int) -> Cluster {
  Cluster([NodeSpec { name: "a", capacity: 1 }], faults, seed)
}

// Heavier loss only makes a run longer. The test that the network really does lose packets tries
// the heaviest.
type Rate = Int where 0 <= it <= 40

fn random_scenario(seed: Int) -> Scenario {
  var rng = random.new(seed), text = "", added = 0
  node_count = rng.between(1, 4)
  identifier_count = rng.between(2, 10)
  has_operator = rng.chance(0.7)
  has_mover = rng.chance(0.5)
  var in_service = List.filled_by(node_count, node => "n{node}")
  for node in 0..node_count { text += "node n{node} {rng.below(12)}\n" }
  for _ in 0..20 {
    identifiers = List.filled_by(rng.below(3), _ => "i{rng.below(identifier_count)}").join(" ")
    if added == 0 or rng.chance(0.5) {
      text += "add r{added} n{rng.below(node_count)} {identifiers}\n"
      added += 1
    } else {
      text += "correct r{rng.below(added)} {identifiers}\n"
    }

    at = rng.below(in_service.size)
    if has_operator and rng.chance(0.2) { text += "resize {in_service[at]} {rng.below(9)}\n" }
    if has_operator and in_service.size > 1 and rng.chance(0.08) {
      text += "drain {in_service.remove(at)}\n"
    }

    if has_mover and rng.chance(0.3) {
      text += "move r{rng.below(added)} {in_service[rng.below(in_service.size)]}\n"
    }

    if rng.chance(0.3) { text += "search r{rng.below(added)}\n" }
    if rng.chance(0.2) { text += "crash n{rng.below(node_count)} {rng.below(200)}\n" }
    if rng.chance(0.5) { text += "wait {rng.below(60)}\n" }
    if rng.chance(0.1) { text += "settle\n" }
  }

  scenario.parse(text)
}

fn latest_records(actions: [Action]) -> Map<RecordId, Record> {
  var latest = Map<RecordId, Record>()
  for action in actions {
    if action is :add(record, _) | :correct(record, _) { latest[record.id] = record }
  }

  latest
}

// Each record that's on a shelf, or in a saved message that hasn't been delivered.
fn Cluster.census(self) -> List<RecordId> {
  var found = @groups().flat_map(group => group.map(record => record.id))
  for sender in @machines {
    for receiver in @machines {
      for message in sender.transport.undelivered(receiver.transport) {
        found.append(message.cargo_ids())
      }
    }
  }

  found.sorted()
}

test "whatever goes wrong, each record is always in one place, and the groups end up right" (
  seed: Int,
  loss: Rate,
  repeats: Percent,
  max_delay: Delay,
  crashes: Percent,
) {
  plan = random_scenario(seed)
  latest = latest_records(plan.actions)
  var added = 0, moves_ended = 0
  cluster = play(plan, Faults { loss, repeats, max_delay, crashes }, seed, state => {
    moves_ended += state.news.count(((_, event)) => {
      event is :accepted_move(_, _) | :refused_move(_, _) | :needless_move(_) | :dropped_move(_, _)
    })

    census = state.census()
    expect census.size >= added
    added = census.size
    expect census == latest.keys().first_items(added).sorted()
  })

  expected = model.expected_groups(latest.map((id, record) => (id, record.identifiers)))
  groups = cluster.groups()
  expect groups.map(group => group.map(record => record.id).sorted().join("+")).sorted() == expected
  expect groups.all(group => group.all(record => record == latest[record.id]))
  expect cluster.nodes.all(node => node.is_idle())
  expect audit.find_fault(cluster, plan.actions) is none

  var capacities = plan.nodes.map(spec => spec.capacity)
  for action in plan.actions {
    if action is :resize(node, capacity) { capacities[node] = capacity }
    if action is :drain(node) { capacities[node] = 0 }
  }

  expect cluster.nodes.map(node => node.capacity) == capacities

  // No move is dropped without a word, or tried twice.
  expect moves_ended == plan.actions.count(action => action is :move(_, _, _, _))

  expect cluster.answers.size == plan.actions.count(action => action is :search(_, _))
  for found in cluster.answers {
    expect found.editions.has(found.record) and Set.of(found.editions).size == found.editions.size
  }
}

// Only one node ever has groups to hand over, so no two race, and there's just one right outcome.
test "whatever goes wrong, groups leave in the model's order, for the model's homes" (
  seed: Int,
  loss: Rate,
  repeats: Percent,
  max_delay: Delay,
  crashes: Percent,
  has_mover: Bool,
) {
  var rng = random.new(seed), text = "", moves = 0, added = List<RecordId>()
  var places = List.filled(rng.between(2, 5), model.Place { capacity: 99 })
  for node in 0..places.size { text += "node n{node} 99\n" }
  giver = rng.below(places.size)
  for work in 0..10 {
    node = if rng.chance(0.7) { giver } else { rng.below(places.size) }
    ids = List.filled_by(rng.between(1, 4), edition => "r{rng.below(20)}-{work}-{edition}")
    for id in ids { text += "add {id} n{node} w{work}\n" }
    places[node].groups.push(ids)
    added.extend(ids)
  }

  for node, edit place in places {
    place.capacity = place.count() + rng.below(4)
    text += "settle\nresize n{node} {place.capacity}\n"
  }

  for _ in 0..6 {
    node = if rng.chance(0.4) { giver } else { rng.below(places.size) }
    count = places[node].count()
    places[node].capacity = if node == giver { rng.between(0, count) } else { count + rng.below(6) }
    text += "settle\nresize n{node} {places[node].capacity}\n"
    moves += model.hand_over(edit places, giver, is_drained: false)
    while has_mover and rng.chance(0.6) {
      (id, to) = (added[rng.below(added.size)], rng.below(places.size))
      text += "settle\nmove {id} n{to}\n"
      if model.move_by_hand(edit places, id, to) { moves += 1 }
      moves += model.hand_over(edit places, giver, is_drained: false)
    }
  }

  if rng.chance(0.5) {
    last = (giver + places.size - 1) % places.size
    places[last].capacity = 99
    moves += model.hand_over(edit places, giver, is_drained: false)
    places[giver].capacity = 0
    moves += model.hand_over(edit places, giver, is_drained: true)
    text += "settle\nresize n{last} 99\nsettle\ndrain n{giver}\n"
  }

  cluster = settle(text, Faults { loss, repeats, max_delay, crashes }, seed)
  for at, node in cluster.nodes {
    expect node.shelf.groups().map(group => node.shelf.ids_in(group).sorted()).sorted()
      == places[at].groups.map(group => group.sorted()).sorted()
  }

  expect cluster.totals.parcels == moves
}

// A few records are pulled about by overlapping moves. No two moves of a record name the same
// node, so the node that judges a move tells which one it is.
fn tug_of_war(seed: Int, has_links: Bool, capacities: [Size]) -> Scenario {
  var rng = random.new(seed), text = ""
  for node, capacity in capacities { text += "node n{node} {capacity}\n" }
  var targets = List.filled(rng.between(1, 3), List.filled_by(capacities.size, node => node))
  for record, edit nodes in targets {
    rng.shuffle(edit nodes)
    text += "add r{record} n{rng.below(capacities.size)}\n"
  }

  for _ in 0..12 {
    record = rng.below(targets.size)
    if targets[record].pop() is some(node) { text += "move r{record} n{node}\n" }
    if has_links and rng.chance(0.4) { text += "correct r{record} i{rng.below(2)}\n" }
    if rng.chance(0.2) {
      text += "crash n{rng.below(capacities.size)} {rng.below(300)}\n"
    }

    if rng.chance(0.5) { text += "wait {rng.below(60)}\n" }
  }

  scenario.parse(text)
}

// The nodes that each record's moves name, in the order of their lines.
fn move_targets(actions: [Action]) -> Map<RecordId, List<NodeId>> {
  var targets = Map<RecordId, List<NodeId>>()
  for action in actions {
    if action is :move(id, _, to, _) { targets.get_or_insert(id, []).push(to) }
  }

  targets
}

test "whatever goes wrong, a record's moves take effect in order, and its latest always does" (
  seed: Int,
  loss: Rate,
  repeats: Percent,
  max_delay: Delay,
  crashes: Percent,
  has_links: Bool,
  is_full: [Bool; 5],
) {
  plan = tug_of_war(seed, has_links, is_full.map(full => if full { Size(0) } else { 9 }))
  var to_come = move_targets(plan.actions), under_way = Set<RecordId>()
  cluster = play(plan, Faults { loss, repeats, max_delay, crashes }, seed, state => {
    for (node, event) in state.news {
      if event is :accepted_move(id, _) | :refused_move(id, _) | :needless_move(id) {
        // A move that has begun finishes first. Those that this one has overtaken are too late now.
        expect not under_way.has(id) and to_come[id].has(node)
        while to_come[id].remove(0) != node {}
      }

      if event is :accepted_move(id, _) { under_way.add(id) }
      if event is :shipped(ids, _) { under_way.retain(id => not ids.has(id)) }
    }
  })

  expect to_come.all((_, nodes) => nodes.is_empty()) and cluster.is_idle()

  // Unless its group takes it elsewhere, a record ends where it was last sent, if there's room.
  for id, nodes in move_targets(plan.actions) {
    last = nodes[nodes.size - 1]
    expect has_links or is_full[last] or cluster.nodes[last].shelf.record(id) is not none
  }
}

// The group only grows, so an answer that's older than its line lists too few records.
test "whatever goes wrong, no search is given an answer from before its line" (
  seed: Int,
  loss: Rate,
  repeats: Percent,
  max_delay: Delay,
  crashes: Percent,
) {
  var rng = random.new(seed), text = "node n0 99\nnode n1 99\nnode n2 99\nadd x n0 i\n"
  var now = 0, asked_at = List<Int>()
  for record in 0..8 {
    pause = rng.below(min(20 * Int(max_delay), 1_000_000_000))
    text += "add r{record} n{rng.below(3)} i\nmove x n{rng.below(3)}\nwait {pause}\nsearch x\n"
    if rng.chance(0.3) { text += "crash n{rng.below(3)} {pause}\n" }
    now += pause
    asked_at.push(now)
  }

  plan = scenario.parse(text)
  var sizes_when_asked = List.filled(asked_at.size, 0)
  cluster = play(plan, Faults { loss, repeats, max_delay, crashes }, seed, state => {
    if state.groups().first_where(group => group.any(record => record.id == "x")) is some(group) {
      for at, time in asked_at {
        if state.now <= time { sizes_when_asked[at] = group.size }
      }
    }
  })

  expect cluster.answers.size == asked_at.size
  for at, found in cluster.answers { expect found.editions.size >= sizes_when_asked[at] }
}

test "a slow search holds up no other" {
  plan = scenario.parse("node a 9\nnode b 9\nadd x a\nadd y b\ncrash a 500\nsearch x\nsearch y")
  cluster =
    play(plan, Faults {}, 1, state => { expect state.now < 10 or not state.answers.is_empty() })

  expect cluster.answers.map(found => found.record) == ["x", "y"]
}

test "the network really does lose, repeat and reorder packets, but only if it's told to" {
  plan = random_scenario(1)
  rough = play(plan, Faults { loss: 99, repeats: 50, max_delay: 9 }, 1, _ => {})
  expect rough.totals.lost > 0 and rough.totals.repeated > 0 and rough.totals.reordered > 0

  calm = play(plan, Faults {}, 1, _ => {})
  expect calm.totals.lost == 0 and calm.totals.repeated == 0 and calm.totals.reordered == 0
  expect calm.census() == rough.census()
}

test "a packet that's counted as lost never arrives, and a repeated one arrives twice" (
  seed: Int,
  loss: LossPercent,
  repeats: Percent,
) {
  var cluster = lone_node(Faults { loss, repeats }, seed)
  for group in 0..10 { cluster.submit(0, :release(group)) }
  arrivals = cluster.agenda.unordered().count(next => next.happening is :arrival(_))
  expect cluster.totals.packets == 10
  expect arrivals == 10 - cluster.totals.lost + cluster.totals.repeated
}

test "a random crash comes after the step is saved, and may stop its packets from leaving" {
  var confirmations = Set<Int>()
  for seed in 0..20 {
    var cluster = lone_node(Faults { crashes: 100 }, seed)
    cluster.submit(0, :admit(Record { id: "p", identifiers: [] }, Round.starting_at(0, 1)))
    cluster.advance(until: 1, _ => {})
    expect cluster.is_down(0) and cluster.totals.crashes == 1 and cluster.census() == ["p"]
    confirmations.add(cluster.totals.packets - 1)
  }

  expect confirmations.keys().sorted() == [0, 1]
}

test "a merger finishes, whenever either node crashes" {
  cluster = settle("""
    node a 9
    node b 9
    add p a x
    add q a x
    settle
    add r b x
    wait {each(0..10)}
    crash {each("a", "b")} 100
    """)

  expect cluster.groups().size == 1 and cluster.nodes[0].shelf.record_count() == 3
}

test "a move finishes, whenever either node crashes" {
  cluster = settle("""
    node a 2
    node b 2
    add p a x
    add q a x
    settle
    move q b
    wait {each(0..6)}
    crash {each("a", "b")} 100
    """)

  expect cluster.nodes.map(node => node.shelf.record_count()) == [0, 2]
  expect cluster.totals.parcels == 1 and cluster.is_idle()
}

test "a drained node asks again before its last resort, if room has appeared meanwhile" {
  // The offer passes b and c, and is held up at d while c grows.
  cluster = settle("""
    node a 2
    node b 1
    node c 0
    node d 0
    add p a x
    add q a x
    add r b
    settle
    crash d 1000
    drain a
    wait 100
    resize c 2
    """)

  expect cluster.nodes.map(node => node.shelf.record_count()) == [0, 1, 2, 0]
  expect cluster.totals.parcels == 1
}

test "a node does nothing until the longest of its outages is over" {
  plan = scenario.parse("node a 9\ncrash a 100\ncrash a 10\nadd p a")
  cluster =
    play(plan, Faults {}, 1, state => { expect state.now >= 100 or state.groups().is_empty() })

  expect cluster.groups().size == 1
}

test "the longest outage is quick to simulate" {
  plan = scenario.parse("node a 9\nnode b 9\ncrash a 4294967295\nadd p a x\nadd q b x")
  play_within(100, plan, Faults {}, 1)
}

test "a run's work doesn't grow with its outages, its pauses or the network's delay" (
  seed: Int,
  stretch: u32,
  max_delay: Delay,
  crashes: Percent,
) {
  var plan = random_scenario(seed), rng = random.new(seed)
  for edit action in plan.actions {
    ticks = u32(rng.between(0, stretch))
    match copy action {
      :crash(node, _) => action = :crash(node, ticks)
      :wait(_) => action = :wait(ticks)
      else => {}
    }
  }

  play_within(20_000, plan, Faults { loss: 5, repeats: 5, max_delay, crashes }, seed)
}

test "a node that's down doesn't hold up the resends to others" (seed: Int) {
  plan = scenario.parse("node a 9\nnode b 9\ncrash a 1000000\nadd p a\nwait 50\nadd q b")
  cluster = play(plan, Faults { loss: 40 }, seed, state => {
    expect state.now < 1000 or not state.groups().is_empty()
  })

  expect cluster.groups().size == 2
}

test "a crash loses the messages that had come early" {
  var cluster = lone_node(Faults {}, 1), wire = List<Packet>()
  packets = List.filled_by(2, n => Packet { from: 1, to: 0, body: :numbered(n, :release(n)) })
  expect cluster.machines[0].transport.receive(packets[1], edit wire).is_empty()
  cluster.crash(0, 0)
  expect cluster.machines[0].transport.receive(packets[0], edit wire) == [:release(0)]
}

test "the final check notices a lock, a message, a search or a record that's left over" {
  text = "node a 9\nnode b 9\nadd p a x\nsearch p"
  actions = scenario.parse(text).actions
  settled = settle(text)
  expect audit.find_fault(settled, actions) is none

  // The node locks the group and proposes a merger, but the proposal is never sent.
  var locked = copy settled
  _ = locked.nodes[0].receive(:about("p", :link("x", Sighting { record: "q", node: 1 })))
  expect audit.find_fault(locked, actions) == :unfinished_work

  var sending = copy settled
  sending.submit(0, :release(1))
  expect audit.find_fault(sending, actions) == :unfinished_work

  expect audit.find_fault(settled, actions[..1]) == :unanswered_search
  expect audit.find_fault(settled, actions + actions[1..]) == :unanswered_search
  expect audit.find_fault(settled, [:settle, actions[1]]) == :wrong_groups
}

test "the final check notices answers that have changed places, even for one record" {
  text = "node a 9\nadd p a\nadd q a\nsearch p\nsearch {each("p", "q")}"
  var cluster = settle(text)
  cluster.answers.swap(0, 1)
  expect audit.find_fault(cluster, scenario.parse(text).actions) == :unanswered_search
}

test "the final check notices room that a node over capacity should have used" {
  text = "node a 0\nnode b 0\nnode c 0\nadd p a x\nadd q a x"
  var cluster = settle(text)
  room = each(1, 2)
  cluster.nodes[2] = Node(2, 3, room)
  fault = audit.find_fault(cluster, scenario.parse(text).actions)
  expect fault == if room == 2 { :unused_room } else { none }
}

test "the final check notices a record on a node that was to be drained" {
  text = "node a 1\nnode b 1\nadd p a"
  cluster = settle(text)
  expect audit.find_fault(cluster, scenario.parse("{text}\ndrain a").actions) == :unfinished_drain
  expect audit.find_fault(cluster, scenario.parse("{text}\ndrain b").actions) is none
}
