// Refuses a link that leads out of a folder. Stet's runtime would refuse it too, and is what keeps
// the program inside. But it first prints advice on how to edit the program, so the links are read
// here, one at a time, before any is followed.
import file_details { LastLink }
import io
import system

// The system takes a longer chain for a loop.
const max_links = 40

// Fails if the path is in the folder, and a link on its way leaves that. Any other fault is left
// for whatever uses the path to report.
pub fn check(folder: Path, path: Path, last: LastLink = :follow) {
  var names = names_below(folder, names_of(path.display())) else return
  if last is :keep_link { _ = names.pop() }
  if not names.has("..") and leads_out(folder, names) { fail io.error(path, :denied) }
}

fn leads_out(folder: Path, names: [Text]) -> Bool {
  // No name in `here` is a link.
  var here = List<Text>(), ahead = names.reversed(), link_count = 0
  while link_count <= max_links and ahead.pop() is some(name) {
    if name == ".." {
      if here.pop() is none { return true }
      continue
    }

    here.push(name)
    target = target_of(folder, here) else continue
    _ = here.pop()
    link_count += 1
    if target[0] == "/" {
      below = names_below(folder, target) else names_below_alias(folder, target) else return true
      here.clear()
      ahead.append(below.reversed())
    } else {
      ahead.append(target[1..].reversed())
    }
  }

  false
}

// Returns none if there's no link there that can be read.
fn target_of(folder: Path, names: [Text]) -> List<Text>? {
  bytes = file_details.link_target(try folder.inside(names.join("/"))) catch _ { return none }
  names_of(system.decode_file_name(bytes))
}

// The first name is "/" for an absolute path, and "." for any other.
fn names_of(path: Str) -> List<Text> {
  var names: List<Text> = [if path.starts_with("/") { "/" } else { "." }]
  for name in path.split('/') {
    if name != "" and name != "." { names.push(name) }
  }

  names
}

// The rest of a path that begins with the folder, as that was given or as it really is.
fn names_below(folder: Path, path: [Text]) -> List<Text>? {
  after(names_of(folder.display()), path) else after(try real_names(folder), path)
}

// If the folder was given by a relative path that has a link or a `..`, a link may also begin with
// the working folder and that path. The program may not look up the working folder, so any will do.
fn names_below_alias(folder: Path, path: [Text]) -> List<Text>? {
  names = names_of(folder.display())
  given = names[1..]
  is_link = (io.stat_no_follow(folder) catch _ { none })?.kind is :link
  if names[0] == "/" or (not is_link and (try real_names(folder)).last_items(given.size) == given) {
    return none
  }

  for at in 1..path.size {
    if after(given, path[at..]) is some(rest) { return rest }
  }

  none
}

fn real_names(folder: Path) -> List<Text>? {
  names_of(io.real_path(folder) catch _ { return none })
}

fn after(start: [Text], path: [Text]) -> List<Text>? {
  if path.first_items(start.size) == start { copy path[start.size..] } else { none }
}
