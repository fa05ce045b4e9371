// What nodes say to each other.
import ./placement { NodeId, Round }
import ./records { Record, RecordId }

pub data Envelope { to: NodeId, message: Message }

pub type Message =
  | admit(Record, Round)      // A new record looks for a node with room.
  | about(RecordId, Request)  // This follows the record from any node where it has been.

// What can be asked of the node that holds a record.
pub type Request = | correct(Record)

// The records that exist only in this message.
pub fn Message.cargo(self) -> List<RecordId> {
  match self {
    :admit(record, _) => [record.id]
    :about(_, _) => []
  }
}
