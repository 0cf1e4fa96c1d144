// The reasons for which a tracker refuses a call, and what each says.

import ./window { Sequence }

pub type StartRefusal = already_open | full

pub StartRefusal is Shown {
  fn text(self) -> Text {
    match self {
      :already_open => "the order already has an open attempt"
      :full => "the tracker already has as many open orders as its capacity allows"
    }
  }
}

pub type CapacityRefusal = below_open_orders

pub CapacityRefusal is Shown {
  fn text(self) -> Text { "the tracker has more open orders than that capacity allows" }
}

// A batch that's :repeated has been counted or skipped already. One that's :too_early hasn't, and
// has to be offered again after the missing batch, whose sequence number the case holds. One from
// an :unknown_worker will never be accepted, though it may have been before its worker was removed.
pub type BatchRefusal = repeated | too_early(Sequence) | unknown_worker

pub BatchRefusal is Shown {
  fn text(self) -> Text {
    match self {
      :repeated => "the batch is a repeat"
      :too_early(missing) => "the batch is too far ahead of batch {missing}, which is missing"
      :unknown_worker => "the batch's worker was removed, or belongs to another tracker"
    }
  }
}

// The restart number is only looked at if the bytes are a save.
pub type RestoreRefusal = not_a_save | bad_restart_number

pub RestoreRefusal is Shown {
  fn text(self) -> Text {
    match self {
      :not_a_save => "the bytes aren't a whole, undamaged save of a tracker"
      :bad_restart_number => "the restart number has to be above the save's, and 1,000,000 at most"
    }
  }
}
