// A connection carries one line of JSON each way: an `entries.Request`, and then a Reply.
import json { Json }

// The longest valid request fits several times over, even with every character escaped.
pub const max_line_bytes = 16 << 10

pub fn socket_in(folder: Path) -> Path { "{folder}/socket" }

// After `try_again`, or no reply at all, the entry may have been saved. Sending it again is safe.
// `refused` only says that this try added nothing.
pub type Reply = recorded(Recorded) | refused(Why) | try_again(Why)

pub data Why { reason: Text }

// `state` and `message` are about the takeoff, tow or landing that the entry adds or changes.
pub data Recorded { entry: Int, program: Text, is_repeat: Bool, state: State, message: Text }

pub type State = open | landed | held | withdrawn

pub Reply is Json { tag = :member("status") }
