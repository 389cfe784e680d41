// Lays out the diagram's arrows. A wire leaves its sender at one step, runs down a track beside
// that party's line, and turns toward its receiver at the step where it arrives or is lost.
import ../rules/messages { Message }
import ../rules/moves { Kind, label_of }
import ../rules/run { Run }

pub data Wire { message: Message, sent_at: Int, ends_at: Int, is_lost: Bool, track: Int }

pub fn Wire.kind(self) -> Kind { label_of(@message).kind }

// The wires, in the order in which they were sent.
pub fn wires_of(run: Run) -> List<Wire> {
  var wires = List<Wire>()
  for index, step in run.steps {
    for message in step.sent {
      ends_at = end_of(run, message, index + 1, wires)
      is_lost = run.steps[ends_at - 1].move is :lose(_)
      var wire = Wire { message, sent_at: index + 1, ends_at, is_lost, track: 0 }
      while wires.any(other => is_in_the_way(other, wire)) { wire.track += 1 }
      wires.push(wire)
    }
  }

  wires
}

// Copies of a message leave the network in the order in which they entered it.
fn end_of(run: Run, message: Message, sent_at: Int, earlier: [Wire]) -> Int {
  for number in sent_at + 1..=run.steps.size {
    if run.steps[number - 1].taken == message and not earlier.any(wire => wire.ends_at == number) {
      return number
    }
  }

  panic("a run ends with nothing in flight")
}

fn is_in_the_way(earlier: Wire, wire: Wire) -> Bool {
  earlier.track == wire.track
    and earlier.ends_at > wire.sent_at
    and (earlier.kind().from, earlier.kind().to) == (wire.kind().from, wire.kind().to)
}
