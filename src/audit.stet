// Checks a settled cluster against the scenario that it played.
//
// This mustn't use the code that the nodes find their groups with, or one mistake would fool both.
import ./cluster { Cluster }
import ./messages { Found }
import ./node { Node }
import ./records { Identifier, Record, RecordId }
import ./scenario { Action }

pub table Fault     | message: LogLine {
  unfinished_work   | "some work was left unfinished"
  unanswered_search | "the answers don't match the searches"
  wrong_groups      | "the groups are wrong"
  unfinished_drain  | "a drained node still holds records"
  unused_room       | "a node is over capacity though another has room for one of its groups"
}

pub fn find_fault(cluster: Cluster, actions: [Action]) -> Fault? {
  if not cluster.is_idle() { return :unfinished_work }
  if not answers_each_search(cluster.answers, actions) { return :unanswered_search }
  if not is_correct(cluster.groups(), actions) { return :wrong_groups }
  if not has_emptied_drained(cluster.nodes, actions) { return :unfinished_drain }
  if leaves_room_unused(cluster.nodes) { return :unused_room }
  none
}

// True if the nth answer is the one to the nth search, even among searches for one record.
fn answers_each_search(answers: [Found], actions: [Action]) -> Bool {
  var asked = List<(Int, RecordId)>()
  for position, action in actions {
    if action is :search(id, _) { asked.push((position, id)) }
  }

  answers.map(found => (found.position, found.record)) == asked
}

fn has_emptied_drained(nodes: [Node], actions: [Action]) -> Bool {
  actions.all(action => not (action is :drain(id) and nodes[id].shelf.record_count() > 0))
}

fn leaves_room_unused(nodes: [Node]) -> Bool {
  most_room = nodes.map(node => node.capacity - node.shelf.record_count()).max() else return false
  nodes.any(node => {
    node.shelf.record_count() > node.capacity
      and node.shelf.groups().any(group => node.shelf.size_of(group) <= most_room)
  })
}

// True if the groups list the latest version of each record once, and are exactly the sets that
// the identifiers connect.
fn is_correct(groups: [List<Record>], actions: [Action]) -> Bool {
  lists_latest_once(groups, actions) and share_no_identifier(groups) and groups.all(is_connected)
}

fn lists_latest_once(groups: [List<Record>], actions: [Action]) -> Bool {
  var unlisted = Map<Str, read Record>()
  for action in actions {
    if action is :add(record, _) | :correct(record, _) { unlisted[record.id] = record }
  }

  for group in groups {
    for record in group {
      if unlisted.swap_remove(record.id) != record { return false }
    }
  }

  unlisted.is_empty()
}

fn share_no_identifier(groups: [List<Record>]) -> Bool {
  var owners = Map<Identifier, Int>()
  for at, group in groups {
    for record in group {
      for identifier in record.identifiers {
        if owners.get_or_insert(identifier, at) != at { return false }
      }
    }
  }

  true
}

// Follows identifiers outward from the first record, to see whether they reach all the others.
fn is_connected(group: List<Record>) -> Bool {
  if group.is_empty() { return false }

  var holders = Map<Identifier, List<Int>>()
  for at, record in group {
    for identifier in record.identifiers { holders.get_or_insert(identifier, []).push(at) }
  }

  var reached = Set<Int>(), to_visit: List<Int> = [0]
  while to_visit.pop() is some(at) {
    if not reached.add(at) { continue }
    for identifier in group[at].identifiers {
      if holders.swap_remove(identifier) is some(others) { to_visit.extend(others) }
    }
  }

  reached.size == group.size
}
