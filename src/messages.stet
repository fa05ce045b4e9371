// What nodes say to each other.
import ./placement { GroupId, Merger, NodeId, Round, Side }
import ./records { Identifier, Record, RecordId }
import ./registry { Notice }

pub data Envelope { to: NodeId, message: Message }

pub type Message =
  | admit(Record, Round)          // A new record looks for a node with room.
  | about(RecordId, Request)      // This follows the record from any node where it has been.
  | notify(Notice, home: NodeId)  // for an identifier's registrar
  | find_host(Merger, Round)      // Both groups are locked, and need a node with room.
  | find_home(Side, Round)        // A node that's over capacity offers a group.
  | invite(Side, Destination)     // Room has been set aside for the group that was offered.
  | decline(into: GroupId, Size)  // It isn't coming after all.
  | has_room                      // A node that refused the group could take it now.
  | take_in(RecordId, Side)       // An operator wants this record here, and its group is locked.
  | fetch(GroupId, Destination)   // The host has set room aside for this group.
  | parcel(into: GroupId, List<Record>, List<LatestMove>)
  | release(GroupId)        // The group stays as it is, and can be unlocked.
  | resize(capacity: Size)  // from the desk, whose messages arrive in order, so the last one wins
  | drain
  | found(Found)  // for the desk

// What can be asked of the node that holds a record.
pub type Request =
  | correct(Record)
  | link(Identifier, Sighting)  // That other record has this identifier too.
  | propose(Proposal)
  | search(reply_to: NodeId, position: Int)  // its position among the scenario's actions
  | move(to: NodeId, number: Size)           // A record's later moves have higher numbers.

// A record, and a node where it has been.
pub data Sighting { record: RecordId, node: NodeId }

// A locked group offers to merge, because this record of its own has the identifier.
pub data Proposal { side: Side, record: RecordId, identifier: Identifier }

// A record takes the number of its latest move along, so that no node obeys an earlier one.
pub data LatestMove { record: RecordId, number: Size }

pub data Destination { node: NodeId, group: GroupId }

// The answer to a search: the record's whole group, as the node that holds it lists it.
pub data Found { position: Int, record: RecordId, home: NodeId, editions: List<RecordId> }

// The records that exist only in this message.
pub spec fn Message.cargo(self) -> [Record] {
  match self {
    :admit(record, _) => [record]
    :parcel(_, records, _) => records
    else => []
  }
}

pub fn Message.cargo_ids(self) -> List<RecordId> {
  claim result == @cargo().map(record => record.id)

  match self {
    :admit(record, _) => [record.id]
    :parcel(_, records, _) => records.map(record => record.id)
    :about(_, _) | :notify(_, _) | :find_host(_, _) | :find_home(_, _) => []
    :invite(_, _) | :decline(_, _) | :has_room | :take_in(_, _) => []
    :fetch(_, _) | :release(_) | :resize(_) | :drain | :found(_) => []
  }
}

// It asks for room, and every node has refused.
pub spec fn Message.is_last_resort(self) -> Bool {
  self is :admit(_, round) | :find_host(_, round) | :find_home(_, round)
    and round.refusals == round.node_count
}
