// How worried to be about a budget, and when to say so in the log.
import ./forecast { Outlook }
import ./history { Step }
import ./timeline { max_steps_to_wait }

// A budget has to be better for this many steps in a row before the log says so.
const steps_to_recover = 10

// The worst comes first.
pub type State = used_up | running_out | fine

fn State.is_worse_than(self, other: State) -> Bool { Int(self) < Int(other) }

// An estimate is worth a warning if it's at most `within`, and is from at least `min_history`.
pub data Caution { within: Duration, min_history: Duration }

pub fn Caution.state(self, outlook: Outlook, history: Duration) -> State {
  claim (result == :used_up) == (outlook is :used_up)
  claim (result == :running_out)
    == (outlook is :runs_out(ms) and ms <= @within.ms() and history >= @min_history)

  match outlook {
    :used_up => :used_up
    :runs_out(ms) if ms <= @within.ms() and history >= @min_history => :running_out
    :runs_out(_) | :too_early | :not_growing => :fine
  }
}

const usual = Caution { within: 1h, min_history: 5m }
expect usual.state(:runs_out(3_600_000), 5m) == :running_out
expect usual.state(:runs_out(3_600_001), 5m) == :fine and usual.state(:runs_out(1), 299s) == :fine
expect usual.state(:used_up, 0s) == :used_up

pub type Alarm {
  // What the budget's last line said.
  pub readonly logged: State = :fine,
  // It has been better than that at the end of every step from this one on.
  better_since: Step? = none,
  // A line has been due, and waiting for strays, at the end of every step from this one on.
  waiting_since: Step? = none,
}

spec fn worsens(from: State, to: State) -> Bool {
  (from == :fine and to != :fine) or (from == :running_out and to == :used_up)
}

pub fn Alarm.new() -> Alarm { Alarm {} }

// Call this as the step `now` begins. Returns true if the state is to be logged.
pub fn Alarm.judge(edit self, state: State, now: Step, should_wait: Bool) -> Bool {
  spec better_from = (old @better_since) else now
  spec waiting_from = (old @waiting_since) else now

  // No state is logged twice in a row.
  claim if result { state != old @logged and @logged == state } else { @logged == old @logged }

  // One that's worse is logged at once, or within ten steps if it has to wait and stays worse.
  claim if worsens(old @logged, state) {
    result == (not should_wait or now - waiting_from >= 10)
      and (result or @waiting_since == waiting_from)
  }

  // One that's better is logged in its tenth step in a row, and never sooner.
  claim if worsens(state, old @logged) and (result or not should_wait) {
    result == (now - better_from >= 9)
  }

  claim @better_since == if worsens(state, @logged) { some(better_from) } else { none }

  @better_since = if @logged.is_worse_than(state) { @better_since else now } else { none }
  has_recovered = @better_since is some(first) and now - first + 1 >= steps_to_recover
  is_due = state.is_worse_than(@logged) or has_recovered
  @waiting_since = if is_due { @waiting_since else now } else { none }
  due_at = @waiting_since else return false
  if should_wait and now - due_at < max_steps_to_wait { return false }
  self = Alarm { logged: state }
  true
}
