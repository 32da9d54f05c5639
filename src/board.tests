import sim
import system { FileTime }
import ./ledger { Reading }

const any_stat = io.Stat {
  kind: :file,
  size: 0,
  modified: FileTime.of(Moment.epoch()),
  device: 0,
  inode: 0,
}

fn report_on(from: Size, to: Size) -> Outcome {
  :reports(List.filled_by(to - from, i => u8(from + i)), u8(from % 3))
}

test "however the cores take turns, each file is printed once, in order" (count: u8, step: u8) {
  file_count = Int(count % 200)
  var board = Board(file_count, 1 + Int(step % 8), tasks.Notify.new())
  var running = List<Job>(), printed = List<u8>(), highest: u8 = 0
  loop {
    while running.is_empty() or (running.size < 4 and Sim.below(3) > 0) {
      job = board.next() else break
      if job is :stop { break }
      running.push(job)
    }

    if running.is_empty() { break }
    expect running.count(job => job is :print(_)) <= 1

    // The first job is often slow, so that the others' outcomes pile up.
    match take running.remove(sim.one_of([running.size - 1, Sim.below(running.size)])) {
      :survey_files(from, to) if from % 5 == 0 => {
        board.add_parts(LargeFile { file: from, stat: any_stat, part_count: 1 + Sim.below(6) })
        board.add_files(from + 1, to, 1)
      }
      :survey_part(large, index) => {
        part = Part { start: 0, end: 0, line_count: index, reading: Reading {} }
        board.finish_part(large, index, part)
      }
      :print(:parts(large, parts)) => {
        expect parts.filter_map(part => part?.line_count)
          == List.filled_by(large.part_count, i => i)
        printed.push(u8(large.file))
        board.printed(0)
      }
      :survey_files(from, to) => {
        reached = from + 1 + Sim.below(to - from)
        board.add_files(reached, to, 1 + Sim.below(3))
        board.finish_files(from, reached, report_on(from, reached))
      }
      :print(:reports(text, exit_code)) => {
        printed.extend(text)
        highest = max(highest, exit_code)
        board.printed(exit_code)
      }
      else => panic("no other job was dealt")
    }
  }

  expect board.next() is some(:stop)
  expect printed == List.filled_by(file_count, i => u8(i))
  expect board.exit_code() == highest
}

test "when much is waiting to be printed, only the work that it waits for is begun" {
  var board = Board(4, 2, tasks.Notify.new())
  expect board.next() is some(:survey_files(0, 2))
  expect board.next() is some(:survey_files(2, 4))
  board.add_files(3, 4, 1)
  board.finish_files(2, 3, :reports(List.filled(max_held_bytes, 0), 0))
  expect board.next() is none

  board.add_files(1, 2, 1)
  board.finish_files(0, 1, report_on(0, 1))
  expect board.next() is some(:print(_))
  expect board.next() is some(:survey_files(1, 2))
  expect board.next() is none
}
