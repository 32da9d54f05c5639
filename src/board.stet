// Deals out the work to the cores, and puts what they finish back in the order of the files.
import io
import tasks
import ./survey { Survey }

// The files are known by their positions on the command line.
pub type Job = survey_files(from: Size, to: Size) | print(Outcome) | stop

pub type Outcome =
  | reports(text: List<u8>, exit_code: u8)
  | long_report(file: Size, Survey)  // It's worded as it's printed.
  | read_in_turn(file: Size, io.File?)

// Work that isn't begun. Each job has `step` of these files.
data Pile { from: Size, to: Size, step: Size }

// The outcome of the files in `from..to`.
data Finished { from: Size, to: Size, outcome: Outcome }

// When about this much is waiting to be printed, only the work that it's waiting for is begun.
const max_held_bytes = 1 << 20

// An outcome counts as at least this much, since it may have a file open.
const min_outcome_bytes = 16 * 1024

pub type Board {
  file_count: Size,
  changed: tasks.Notify,

  // Both are in the order of the files.
  piles: List<Pile> = [],
  finished: List<Finished> = [],

  // The first file whose outcome hasn't been handed out to print.
  turn: Size = 0,
  is_printing: Bool = false,
  highest_code: u8 = 0,
}

pub fn Board.new(file_count: Size, step: Size, changed: tasks.Notify) -> Board {
  var board = Board { file_count, changed }
  board.add_files(0, file_count, step)
  board
}

// Returns none if the caller has to wait for a change. Only one core prints at a time.
pub fn Board.next(edit self) -> Job? {
  if @turn == @file_count { return :stop }
  if not @is_printing and @finished.first()?.from == @turn {
    Finished { to, outcome, .. } = take @finished.remove(0)
    @turn = to
    @is_printing = true
    @changed.wake_all()
    return :print(outcome)
  }

  edit pile = try @piles.first()
  if pile.from != @turn and @finished.sum(each => held_bytes(each.outcome)) >= max_held_bytes {
    return none
  }

  from = pile.from
  to = min(from + pile.step, pile.to)
  pile.from = to
  if to == pile.to { @piles.remove(0) }
  :survey_files(from, to)
}

fn held_bytes(outcome: Outcome) -> Int {
  max(min_outcome_bytes, match outcome {
    :reports(text, _) => text.size
    :long_report(_, found) => found.byte_count()
    :read_in_turn(_, _) => 0
  })
}

// Adds files to be surveyed, such as those that a job didn't get to.
pub fn Board.add_files(edit self, from: Size, to: Size, step: Size) {
  require step > 0

  if from == to { return }
  @piles.insert(@piles.partition_point(pile => pile.from < from), Pile { from, to, step })
  @changed.wake_all()
}

pub fn Board.finish(edit self, from: Size, to: Size, take outcome: Outcome) {
  @finished.insert(@finished.partition_point(each => each.from < from), Finished {
    from,
    to,
    outcome,
  })
}

// Ends a job of printing.
pub fn Board.printed(edit self, exit_code: u8) {
  @is_printing = false
  @highest_code = max(@highest_code, exit_code)
}

pub fn Board.exit_code(self) -> u8 { @highest_code }

// Whether more than one job could be begun now.
pub fn Board.has_work_to_share(self) -> Bool {
  @piles.sum(pile => (pile.to - pile.from).ceil_div(pile.step)) > 1
}
