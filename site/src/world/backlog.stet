// The rule for backups: what has happened since the last one, and when that makes another due.
import ../workshop { Stage }
import ./asking { Stake }

// A changed plate is backed up once the person's tools have been still for this long.
const resting_seconds: F32 = 0.75

// `rested` is the seconds since the person's last stroke or the last backup.
pub type Backlog {
  has_change: Bool = false,
  pub readonly has_swap: Bool = false,
  pub readonly has_dip: Bool = false,
  pub readonly has_print: Bool = false,
  rested: F32 = 0,
  last_dip_took_new_lines: Bool = false,
}

pub fn Backlog.new() -> Backlog { Backlog {} }

// A backup is heavy, so an ordinary change waits until nothing is being drawn or bitten, or until
// there's nobody to see.
pub fn Backlog.is_due(self, stage: Stage, is_visible: Bool) -> Bool {
  is_quiet = not is_visible or (@rested >= resting_seconds and stage != :biting)
  @has_swap or @has_dip or @has_print or (@has_change and is_quiet)
}

pub fn Backlog.note_change(edit self) { @has_change = true }

// A plate is swapped when it's thrown away, or when it first becomes the person's.
pub fn Backlog.note_swap(edit self) { @has_swap = true }

pub fn Backlog.note_print(edit self) { @has_print = true }

// `stake` is from just before the plate went in.
pub fn Backlog.note_dip(edit self, stake: Stake) {
  (@has_dip, @last_dip_took_new_lines) = (true, stake == :unbitten_lines)
}

// A backup from the very start of a dip comes back at Draw, as if there had been no dip. So lines
// that were unbitten before it are unbitten again.
pub fn Backlog.stake_to_keep(self, stake: Stake, is_dip_beginning: Bool) -> Stake {
  if is_dip_beginning and @last_dip_took_new_lines { :unbitten_lines } else { stake }
}

pub fn Backlog.note_stroke(edit self) { @rested = 0 }

pub fn Backlog.rest(edit self, seconds: F32) { @rested += seconds }

// A backup has been taken.
pub fn Backlog.clear(edit self) {
  self = Backlog { last_dip_took_new_lines: @last_dip_took_new_lines }
}

pub spec fn Backlog.is_empty(self) -> Bool {
  not (@has_change or @has_swap or @has_dip or @has_print)
}

// Nothing that was noted has been forgotten.
pub spec fn Backlog.includes(self, earlier: Backlog) -> Bool {
  (@has_change or not earlier.has_change)
    and (@has_swap or not earlier.has_swap)
    and (@has_dip or not earlier.has_dip)
    and (@has_print or not earlier.has_print)
}
