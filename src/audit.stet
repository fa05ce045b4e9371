// Checks a settled cluster's groups against what one machine would make of the whole catalog.
import ./records { Record, RecordId, connected_sets }
import ./scenario { Action }

pub fn is_correct(groups: [List<Record>], actions: [Action]) -> Bool {
  var latest = Map<RecordId, Record>()
  for action in actions {
    if action is :add(record, _) | :correct(record, _) { latest[record.id] = record }
  }

  in_order(groups) == in_order(connected_sets(latest.values()))
}

fn in_order(groups: [List<Record>]) -> List<List<Record>> {
  var sorted = groups.map(group => group.sorted_by(record => record.id[..]))
  sorted.sort_by(group => group[0].id[..])
  sorted
}
