// The things that a node does which are worth telling an onlooker. No rule depends on them.
import ./placement { NodeId }
import ./records { RecordId }

pub type Event =
  | admitted(RecordId)
  | corrected(RecordId)
  | backed_off(RecordId, proposer: RecordId)
  | lacked_room(incoming: Size)
  | merged_here(smaller: Size, larger: Size)
  | shipped(List<RecordId>, to: NodeId)
  | unpacked(count: Size, group_size: Size)
  | split(sizes: List<Size>)
  | resized(capacity: Size)
  | drained
  | accepted_move(RecordId, group_size: Size)
  | refused_move(RecordId, group_size: Size)
  | needless_move(RecordId)
  | dropped_move(RecordId, to: NodeId)
  | crashed(ticks: Int)

pub fn Event.describe(self, node_names: [Text]) -> Text {
  match self {
    :admitted(id) => "admits {id}"
    :corrected(id) => "corrects {id}"
    :backed_off(id, proposer) => "tells {proposer} to back off, as {id}'s group is busy"
    :lacked_room(incoming) => "has no room for {incoming.with_noun("record")}"
    :merged_here(smaller, larger) => "merges its own groups of {larger} and {smaller}"
    :shipped(ids, to) => "ships {ids.sorted().join(" ")} to {node_names[to]}"
    :unpacked(count, size) => "unpacks {count.with_noun("record")}, making a group of {size}"
    :split(sizes) => "splits a group into {sizes.map(size => "{size}").join(" + ")}"
    :resized(capacity) => "is resized to hold {capacity.with_noun("record")}"
    :drained => "is drained, and leaves service"
    :accepted_move(id, size) => "accepts the move of {id}, and sends for {size.with_noun("record")}"
    :refused_move(id, size) =>
      "turns down the move of {id}, as it has no room for {size.with_noun("record")}"
    :needless_move(id) => "already has {id}, so there's nothing to move"
    :dropped_move(id, to) =>
      "drops the move of {id} to {node_names[to]}, as a later move has overtaken it"
    :crashed(ticks) => "crashes, and is down for {ticks.with_noun("tick")}"
  }
}
