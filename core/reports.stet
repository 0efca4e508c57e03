// What writes and reads report. A numbered stream has a plain one's reports, and one more of each.

pub type WriteReport =
  | stored

  // The packet didn't fit, so this many samples were thrown away: all that were waiting, and any of
  // its own that were overdue, or all of those if it's larger than the whole capacity.
  | overrun(Size)

  // There was no run, and this many of the packet's first samples, never 0, were overdue and thrown
  // away. Any that are left begin a run.
  | late(Size)

pub type ReadReport =
  | played

  // The block begins with this many frames of silence, since the run's first sample isn't due yet.
  | starting(Size)

  // The block is silent, for want of samples. The few that were waiting, this many, are thrown
  // away.
  | underrun(Size)

pub type NumberedWriteReport =
  | stored

  // This many of the packet's samples, never 0, were thrown away, since their places were before
  // the run's first, already filled or already used by a frame, or since they were old. The
  // rest were kept.
  | stale(Size)

  // These are as in a WriteReport, but also count any old samples.
  | overrun(Size)
  | late(Size)

pub type NumberedReadReport =
  | played

  // Silence stood in for some samples that hadn't come.
  | patched(Patch)

  // These are as in a ReadReport.
  | starting(Size)
  | underrun(Size)

pub data Patch {
  // The block's first and last frames that used a missing place. Some between them may not have.
  first: Size,
  last: Size,

  // The frames of silence that the block begins with, if it's the one in which the run starts.
  silence: Size = 0,
}

// This isn't a method, since the package's users would see that.
pub fn as_numbered(report: WriteReport) -> NumberedWriteReport {
  match report {
    :stored => :stored
    :overrun(lost) => :overrun(lost)
    :late(lost) => :late(lost)
  }
}
