// Why a request was rejected. The client gets "ERR", the reason's name and the detail.

pub type Reason =
  | unknown  // The line isn't a command.
  | syntax   // An argument is missing, malformed or out of range.
  | missing  // There's no such thing.
  | exists   // A counter already has that name.
  | stale    // This connection's last try at replacing the template was refused.
  | values   // A batch's values aren't the ones that its template names.
  | fit      // A field can't be drawn whole.
  | head     // The print head has to be opened or closed first.
  | serials  // The counter has too few numbers left for the batch, or a reprint would repeat one.
  | spoiled  // The label is spoiled, so it can't be reprinted.
  | ended    // The batch is done or canceled already.
  | full     // One of the printer's quotas is used up, or there's no memory for a fetch.
  | down     // The change couldn't be saved, and had no effect.
  | unsure   // The change may or may not have been saved.

// The detail is for people. It never quotes a client's text unchecked, so it's always one line.
pub data Rejection { reason: Reason, detail: Text }

pub fn Rejection.new(reason: Reason, take detail: Text) -> Rejection {
  Rejection { reason, detail }
}
