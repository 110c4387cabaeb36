// When a stray may be given up, and so when the totals have settled.
//
// A stray may have left the tree, or may only have moved inside it. If it were given up and then
// found, the move would count as growth. So it's kept until it would have turned up:
// - It's only given up at the end of a calm round that leaves no work, and only if it had lost its
//   name before that round's events were read.
// - While files are being moved or folders are muted, even such a round can miss it. It's then
//   chased through several of them.
// - No event tells of a move into a blind spot, so those are searched before a folder is given up.
//
// A round has settled once all that was reported before it has been looked at, and the strays that
// this made have turned up or been given up.
part of tracker

// A file that's moved again before each look is chased for this many calm rounds. With no limit,
// the totals would never settle on a disk where some file is always being renamed.
const max_chase_rounds = 16

type Round {
  number: Int = 0,
  // The strays before this mark had lost their names before the round's events were read.
  mark: Mark = 0,
  has_all_events: Bool = false,
  // Every folder of the tree had been found as it began, wherever it went.
  is_calm: Bool = false,
  has_moves: Bool = false,
}

type Settling {
  round: Round = Round {},
  // False if the last round left work, or if the next has to list folders in which a stray may be
  // hiding: the blind spots, or one that's being unmuted.
  next_may_be_calm: Bool = false,
  // The latest calm rounds, for as long as files have been moved or folders muted in each.
  chase: Deque<Round> = Deque(),
  // The blind spots are being searched for the strays from before this round.
  search: Round? = none,
}

pub fn Tracker.round_number(self) -> Int { @settling.round.number }

pub fn Tracker.has_scanned(self) -> Bool { @settled_round > 0 }

pub fn Tracker.has_work(self) -> Bool {
  not @agenda.is_empty() or not @settling.round.has_all_events
}

pub fn Tracker.is_calm(self) -> Bool { @settling.round.is_calm }

// True if further rounds would change nothing, until there's a new event.
pub fn Tracker.is_at_rest(self) -> Bool {
  @is_calm() and not @has_work() and not @tree.has_strays() and not @runaways.has_muted_folders()
}

// Decides whether the round that begins is calm.
fn Tracker.open_round(edit self, events: Events) {
  has_muted = @runaways.has_muted_folders()

  // Listing the muted folders takes turns with calm rounds, since it can take many rounds.
  should_relist = has_muted and @is_calm() and @settling.next_may_be_calm
  if should_relist { @runaways.list_muted(edit @agenda) }
  @settling.round = Round {
    number: @round_number() + 1,
    mark: @tree.next_mark(),
    has_all_events: events.is_all,
    is_calm: @settling.next_may_be_calm
      and not should_relist
      and not events.changes.any(change => may_hide_a_folder(change, has_muted)),
    has_moves: events.changes.any(change => change.kind == :moved_here),
  }
}

// A move into a folder that isn't watched yet is only reported as a departure. One between muted
// folders is only reported by the watch of the folder that moves.
fn may_hide_a_folder(change: Change, has_muted: Bool) -> Bool {
  change.kind == :events_lost
    or (change.is_folder and change.kind is :created | :moved_away | :moved_here)
    or (change.kind == :watch_ended and has_muted)
}

// Call this once a second, between rounds.
pub fn Tracker.review_muted(edit self) {
  has_unmuted = @runaways.review(@tree, edit @agenda, @has_scanned())

  // A stray could still leave such a folder unseen, just before it's watched again.
  if has_unmuted { @settling.next_may_be_calm = false }
}

// Stops counting the strays that would have turned up by now.
pub fn Tracker.end_round(edit self) {
  is_finished = not @has_work()
  @settling.next_may_be_calm = is_finished
  due = if is_finished and @is_calm() {
    @settling.take_due_round(@tree, @runaways.has_muted_folders())
  } else {
    none
  }

  if due is some(round) {
    @tree.release_files(round.mark)
    @release_folders(round)
  }

  for inode in @tree.take_files_to_recheck() { @recheck_file(inode) }
  @watches.remove_some_unwanted()
  if due is some(round) and not @has_work() and not @tree.has_stray_folder_before(round.mark) {
    @settled_round = round.number - 1
  }
}

// Call this when a calm round has left no work. Returns a round whose earlier strays would have
// turned up in any watched or muted folder by now.
fn Settling.take_due_round(edit self, tree: Tree, has_muted: Bool) -> Round? {
  if has_muted {
    // They've been listed since the last calm round. But nothing tells of a move in those folders
    // while they're listed, so any strays are chased.
    if @chase.last() is some(last) and not tree.has_strays_before(last.mark) {
      @chase.clear()
      @chase.push_back(@round)
      return last
    }
  } else if not @round.has_moves {
    @chase.clear()
    return @round
  }

  @chase.push_back(@round)
  if @chase.size > max_chase_rounds { @chase.pop_front() } else { none }
}

fn Tracker.release_folders(edit self, due: Round) {
  // A search may make new strays, so on a busy disk this is the only way that the totals settle.
  if @settling.search.take() is some(round) {
    @forget(@tree.release_all(round.mark))
    @settled_round = round.number - 1
  }

  if not @tree.has_stray_folder_before(due.mark) { return }
  blind_spots = @blind_spots()
  if blind_spots.is_empty() { return @forget(@tree.release_all(due.mark)) }
  for folder in blind_spots { @agenda.list(folder) }
  @settling.search = due
  @settling.chase.clear()  // Otherwise each of those rounds could cost a search of its own.
  @settling.next_may_be_calm = false
}
