// Deals out the work to the cores, and puts what they finish back in the order of the files.
import io
import tasks
import ./survey { Part, Survey }

// A file is known by its place on the command line. Only a large one has several parts.
pub data Position { file: Size, part: Size = 0 }

Position is Ordered

pub data LargeFile { file: Size, stat: io.Stat, part_count: Size }

pub type Job =
  | survey_files(from: Size, to: Size)
  | survey_part(LargeFile, Size)
  | print(Outcome)
  | stop

pub type Outcome =
  | reports(text: List<u8>, exit_code: u8)
  | long_report(file: Size, Survey)  // It's worded as it's printed.
  | parts(LargeFile, List<Part?>)    // A part is none if it couldn't be read.
  | read_in_turn(file: Size, io.File?)

// Work that isn't begun. Each job has `step` of the files, or one part.
type Pile = files(from: Size, to: Size, step: Size) | parts(LargeFile, from: Size)

fn Pile.start(self) -> Position {
  match self {
    :files(from, _, _) => Position { file: from }
    :parts(large, from) => Position { file: large.file, part: from }
  }
}

// The outcome of the work in `from..to`.
data Finished { from: Position, to: Position, outcome: Outcome }

// When about this much is waiting to be printed, only the work that it's waiting for is begun.
const max_held_bytes = 1 << 20

pub type Board {
  file_count: Size,
  changed: tasks.Notify,

  // Both are in order.
  piles: List<Pile> = [],
  finished: List<Finished> = [],
  held_bytes: Size = 0,

  // The first work whose outcome hasn't been taken, and the parts of its file that have.
  turn: Position = Position { file: 0 },
  parts: List<Part?> = [],
  is_printing: Bool = false,
  highest_code: u8 = 0,
}

pub fn Board.new(file_count: Size, step: Size, changed: tasks.Notify) -> Board {
  var board = Board { file_count, changed }
  board.add_files(0, file_count, step)
  board
}

// Returns none if the caller has to wait for a change.
pub fn Board.next(edit self) -> Job? {
  if @turn.file == @file_count { return :stop }
  if take @next_to_print() is some(outcome) { return :print(outcome) }
  if (try @piles.first()).start() != @turn and @held_bytes >= max_held_bytes { return none }

  match @piles.remove(0) {
    :files(from, to, step) => {
      end = min(from + step, to)
      if end < to { @piles.insert(0, :files(end, to, step)) }
      :survey_files(from, end)
    }
    :parts(large, from) => {
      if from + 1 < large.part_count { @piles.insert(0, :parts(large, from + 1)) }
      :survey_part(large, from)
    }
  }
}

// Only one core prints at a time, and a large file is only printed once it has all its parts.
fn Board.next_to_print(edit self) -> Outcome? {
  while not @is_printing and @finished.first()?.from == @turn {
    Finished { to, outcome, .. } = take @finished.remove(0)
    @turn = to
    @held_bytes -= weight_of(outcome)
    @is_printing = to.part == 0
    @changed.wake_all()
    match take outcome {
      :parts(large, parts) => {
        @parts.append(parts)
        if @is_printing { return :parts(large, @parts.take()) }
      }
      other => return other
    }
  }

  none
}

// About how many bytes an outcome holds. An open file counts as many, since few can be had.
fn weight_of(outcome: Outcome) -> Size {
  match outcome {
    :reports(text, _) => 256 + text.size
    :long_report(_, found) => 256 + found.byte_count()
    :parts(_, parts) => 256 + parts.sum(part => part?.byte_count() else 0)
    :read_in_turn(_, _) => 32 * 1024
  }
}

// Adds files to be surveyed, such as those that a job didn't get to.
pub fn Board.add_files(edit self, from: Size, to: Size, step: Size) {
  require step > 0

  if from < to { @add_pile(:files(from, to, step)) }
}

pub fn Board.add_parts(edit self, large: LargeFile) { @add_pile(:parts(large, 0)) }

fn Board.add_pile(edit self, pile: Pile) {
  @piles.insert(@piles.partition_point(each => each.start() < pile.start()), pile)
  @changed.wake_all()
}

pub fn Board.finish_files(edit self, from: Size, to: Size, take outcome: Outcome) {
  @hold(Finished { from: Position { file: from }, to: Position { file: to }, outcome })
}

pub fn Board.finish_part(edit self, large: LargeFile, index: Size, take part: Part?) {
  from = Position { file: large.file, part: index }
  is_last = index + 1 == large.part_count
  to = if is_last {
    Position { file: large.file + 1 }
  } else {
    Position { ..from, part: index + 1 }
  }

  @hold(Finished { from, to, outcome: :parts(large, [part]) })
}

// No core needs waking, since the caller asks for its next job straight after this.
fn Board.hold(edit self, take done: Finished) {
  @held_bytes += weight_of(done.outcome)
  @finished.insert(@finished.partition_point(each => each.from < done.from), done)
}

// Ends a job of printing.
pub fn Board.printed(edit self, exit_code: u8) {
  @is_printing = false
  @highest_code = max(@highest_code, exit_code)
}

pub fn Board.exit_code(self) -> u8 { @highest_code }

// Whether more than one job could be begun now.
pub fn Board.has_work_to_share(self) -> Bool {
  @piles.size > 1 or @piles.any(pile => match pile {
    :files(from, to, step) => to - from > step
    :parts(large, from) => large.part_count - from > 1
  })
}
