// Refuses a link that leads out of a folder. Stet's runtime would refuse it too, and is what keeps
// the program inside. But it first prints advice on how to edit the program, so the links are read
// here, one at a time, before any is followed.
import file_details { LastLink }
import io
import system
import ./split_path { SplitPath }

// The system takes a longer chain for a loop.
const max_links = 40

// Fails if the path is in the folder, and a link on its way leaves that. Any other fault is left
// for whatever uses the path to report.
pub fn check(folder: Path, path: Path, last: LastLink = :follow) {
  var names = names_below(folder, SplitPath(path.display())) else return
  if last is :keep_link { _ = names.pop() }
  if not names.has("..") and leads_out(folder, names) { fail io.error(path, :denied) }
}

fn leads_out(folder: Path, names: [Text]) -> Bool {
  // No name in `here` is a link.
  var here = List<Text>(), ahead = names.reversed(), link_count = 0
  while link_count <= max_links and ahead.pop() is some(name) {
    if name == ".." {
      if here.pop() is none { return true }
      continue
    }

    here.push(name)
    target = target_of(folder, here) else continue
    _ = here.pop()
    link_count += 1
    if target.is_absolute {
      below = names_below(folder, target) else names_below_alias(folder, target) else return true
      here.clear()
      ahead.append(below.reversed())
    } else {
      ahead.append(target.names.reversed())
    }
  }

  false
}

// Returns none if there's no link there that can be read.
fn target_of(folder: Path, names: [Text]) -> SplitPath? {
  bytes = file_details.link_target(try folder.inside(names.join("/"))) catch _ { return none }
  SplitPath(system.decode_file_name(bytes))
}

// The rest of a path that begins with the folder, as that was given or as it really is.
fn names_below(folder: Path, path: SplitPath) -> List<Text>? {
  path.below(SplitPath(folder.display())) else path.below(try real_path(folder))
}

// The rest of an absolute path that goes through the folder's alias.
//
// Say that the program runs in /home/ann with `-o latest`, and latest is a link to /data/v2. A link
// latest/src that leads to /home/ann/latest/lib stays in the folder, at lib. Yet its target begins
// with neither latest nor /data/v2. The program may not look up the working folder, so it takes
// whatever comes before latest to be that.
fn names_below_alias(folder: Path, path: SplitPath) -> List<Text>? {
  path.past(try alias_of(folder))
}

// The folder's names as they were given, if that was by a relative path with a link or a `..`.
fn alias_of(folder: Path) -> List<Text>? {
  given = SplitPath(folder.display())
  if given.is_absolute { return none }
  is_link = (io.stat_no_follow(folder) catch _ { none })?.kind is :link
  is_alias = is_link or (try real_path(folder)).names.last_items(given.names.size) != given.names
  if is_alias { given.names } else { none }
}

fn real_path(folder: Path) -> SplitPath? {
  SplitPath(io.real_path(folder) catch _ { return none })
}
