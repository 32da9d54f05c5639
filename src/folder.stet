// Loads a folder of encodings. Each has two files, NAME.ranges and NAME.sample.
import error
import io
import system
import ./encoding { Encoding, Name }
import ./ranges { Ranges }

pub data BadFolder { message: Text }

// Returns the encodings in the order of their names.
pub fn load(folder: Path) -> List<Encoding> {
  var names = io.list_names(folder).filter_map(file => encoding_name(file))
  names.sort()
  names.dedup()
  if names.is_empty() {
    fail BadFolder { message: "the folder of encodings has no .ranges file" }
  }

  names.map(name => load_one(folder, name))
}

// Either file names its encoding, so that one that's misspelled is reported as missing.
fn encoding_name(file: Str) -> Text? {
  file.strip_suffix(".ranges") else file.strip_suffix(".sample")
}

fn load_one(folder: Path, name: Str) -> Encoding {
  label = Name.of(error.printable(name, system.no_limit)) else fail BadFolder {
    message: "an encoding can't be named {name}, which has its own meaning in a report",
  }

  source = io.read("{folder}/{name}.ranges")
  ranges = Ranges.parse(source) catch bad {
    fail BadFolder { message: "{name}.ranges:{bad.number}: {bad.mistake.message}" }
  }

  sample = io.read("{folder}/{name}.sample")
  Encoding.learn(label, ranges, sample) catch bad {
    reason = match bad {
      :invalid_at(offset) => "the character at byte {offset} isn't in {name}.ranges"
      :only_ascii => "it has nothing but ASCII to learn from"
    }

    fail BadFolder { message: "{name}.sample: {reason}" }
  }
}
