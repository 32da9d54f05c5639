// Loads a folder of encodings. Each has two files, NAME.ranges and NAME.sample, and may have a
// third, NAME.map.
import io
import ./encoding { Encoding, name_for }
import ./links
import ./mapping { Mapping }
import ./ranges { Ranges }

pub data BadFolder { message: Text }

pub BadFolder is Shown {
  fn text(self) -> Text { @message }
}

// Returns the encodings in the order of their names, and their mappings if those are wanted.
pub fn load(folder: Path, with_maps: Bool) -> (List<Encoding>, List<Mapping>) {
  files = io.list_names(folder)
  var encodings = List<Encoding>(), mappings = List<Mapping>()
  for name in encoding_names(files) {
    encoding = load_one(folder, name)
    if with_maps {
      mappings.push(load_mapping(folder, files, name, encoding.ranges))
    }

    encodings.push(encoding)
  }

  (encodings, mappings)
}

fn encoding_names(files: [Text]) -> List<Text> {
  var names = files.filter_map(file => encoding_name(file))
  names.sort()
  names.dedup()
  if names.is_empty() {
    fail BadFolder { message: "the folder of encodings has no .ranges file" }
  }

  names
}

// Either file names its encoding, so that one that's misspelled is reported as missing.
fn encoding_name(file: Str) -> Text? {
  file.strip_suffix(".ranges") else file.strip_suffix(".sample")
}

fn load_one(folder: Path, name: Str) -> Encoding {
  label = name_for(name) else fail BadFolder {
    message: "an encoding can't be named {name}, which has its own meaning in a report",
  }

  source = read(folder, "{name}.ranges")
  ranges = Ranges.parse(source) catch bad {
    fail BadFolder { message: "{name}.ranges:{bad.number}: {bad.mistake.message}" }
  }

  sample = read(folder, "{name}.sample")
  Encoding.learn(label, ranges, sample) catch bad {
    reason = match bad {
      :invalid_at(offset) => "the character at byte {offset} isn't in {name}.ranges"
      :only_ascii => "it has nothing but ASCII to learn from"
    }

    fail BadFolder { message: "{name}.sample: {reason}" }
  }
}

fn load_mapping(folder: Path, files: [Text], name: Str, ranges: Ranges) -> Mapping {
  if not files.has("{name}.map") { return Mapping.implied_by(name) }
  source = read(folder, "{name}.map")
  Mapping.parse(source, ranges) catch bad {
    fail BadFolder { message: "{name}.map:{bad.number}: {bad.mistake.message}" }
  }
}

fn read(folder: Path, file: Str) -> List<u8> {
  path: Path = "{folder}/{file}"
  links.check(folder, path)
  io.read(path)
}
