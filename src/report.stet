// Describes a cluster whose work has settled.
import unicode
import ./cluster { Cluster }

pub fn describe(cluster: Cluster, names: [Text], is_brief: Bool) -> Text {
  sections = [
    searches(cluster, names),
    groups(cluster, names),
    loads(cluster, names),
    if is_brief { travel(cluster) } else { travel(cluster) + faults(cluster) },
  ]
  sections.filter(section => not section.is_empty()).join("\n")
}

fn searches(cluster: Cluster, names: [Text]) -> Text {
  if cluster.answers.is_empty() { return "" }

  var rows: List<List<Text>> = [["Search", "Answered by", "Result"]]
  for found in cluster.answers {
    rows.push([found.record, names[found.home], found.editions.join(" ")])
  }

  unicode.format_table(rows, [])
}

fn groups(cluster: Cluster, names: [Text]) -> Text {
  var rows: List<List<Text>> = [["Home", "Size", "Group"]]
  for id, node in cluster.nodes {
    for members in node.shelf.groups().map(group => node.shelf.ids_in(group).sorted()).sorted() {
      rows.push([names[id], "{members.size}", members.join(" ")])
    }
  }

  unicode.format_table(rows, [:left, :right])
}

fn loads(cluster: Cluster, names: [Text]) -> Text {
  var rows: List<List<Text>> = [["Node", "Records", "Capacity"]]
  for id, node in cluster.nodes {
    count = node.shelf.record_count()
    var row: List<Text> = [names[id], "{count}", "{node.capacity}"]
    if node.is_drained {
      row.push("drained")
    } else if count > node.capacity {
      row.push("over capacity")
    }

    rows.push(row)
  }

  unicode.format_table(rows, [:left, :right, :right])
}

fn travel(cluster: Cluster) -> Text {
  counts = cluster.totals
  travelers = counts.trips.size.with_noun("record")
  trips = counts.trips.values().sum().with_noun("trip")
  "Traveled: {travelers}, making {trips} in {counts.parcels.with_noun("parcel")}\n"
}

fn faults(cluster: Cluster) -> Text {
  counts = cluster.totals
  packets = [
    "{counts.packets.with_commas()} sent",
    "{counts.lost.with_commas()} lost",
    "{counts.repeated.with_commas()} repeated",
    "{counts.reordered.with_commas()} out of order",
  ]

  """
    Packets: {packets.join(", ")}
    Crashes: {counts.crashes.with_commas()}

    """
}
