// How worried to be about a budget.
import ./forecast { Outlook }

// The worst comes first.
pub type State = used_up | running_out | fine

// An estimate is worth a warning if it's at most `within`, and is from at least `min_history`.
pub data Caution { within: Duration, min_history: Duration }

pub fn Caution.state(self, outlook: Outlook, history: Duration) -> State {
  claim (result == :used_up) == (outlook is :used_up)
  claim (result == :running_out)
    == (outlook is :runs_out(ms) and ms <= @within.ms() and history >= @min_history)

  match outlook {
    :used_up => :used_up
    :runs_out(ms) if ms <= @within.ms() and history >= @min_history => :running_out
    :runs_out(_) | :too_early | :not_growing => :fine
  }
}

const usual = Caution { within: 1h, min_history: 5m }
expect usual.state(:runs_out(3_600_000), 5m) == :running_out
expect usual.state(:runs_out(3_600_001), 5m) == :fine and usual.state(:runs_out(1), 299s) == :fine
expect usual.state(:used_up, 0s) == :used_up
