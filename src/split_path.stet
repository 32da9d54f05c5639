// A path as it's spelled, divided into its names. No link is followed, and a `..` is just a name.

// It has no empty name and no `.`, so `./d//g` has the names d and g.
pub data SplitPath { is_absolute: Bool, names: List<Text> }

pub fn SplitPath.new(path: Str) -> SplitPath {
  var names = List<Text>()
  for name in path.split('/') {
    if name != "" and name != "." { names.push(name) }
  }

  SplitPath { is_absolute: path.starts_with("/"), names }
}

// The rest of its names, if it begins with the folder.
pub fn SplitPath.below(self, folder: SplitPath) -> List<Text>? {
  if @is_absolute == folder.is_absolute { after(folder.names, @names) } else { none }
}

// The rest of its names, after the first place where these come in a row.
pub fn SplitPath.past(self, names: [Text]) -> List<Text>? {
  for at in 0..@names.size {
    if after(names, @names[at..]) is some(rest) { return rest }
  }

  none
}

fn after(start: [Text], names: [Text]) -> List<Text>? {
  if names.first_items(start.size) == start { copy names[start.size..] } else { none }
}
