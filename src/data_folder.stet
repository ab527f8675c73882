// Loads the wholesaler's files from their folder, and finds those that weren't read.

import file_details
import io
import system
import ./failures { Failure }
import ./input
import ./sheets { BadSheet }
import ./wholesaler { Wholesaler }

pub data Loaded { seller: Wholesaler, names_read: List<Text> }

pub fn load(folder: Path) -> Loaded {
  var names_read = List<Text>()
  seller = input.read(
    file => is_there("{folder}/{file}"),
    file => {
      names_read.push(file)
      io.read_text("{folder}/{file}")
    },
  ) catch e {
    fail match e {
      BadSheet(bad) => Failure.bad_input(bad.problems.join("\n"))
      io.Error(cause) => Failure.cannot_read(cause.unquoted())
    }
  }

  Loaded { seller, names_read }
}

// A broken link isn't taken for no file, since the books would silently have the old prices.
fn is_there(path: Path) -> Bool { file_details.metadata(path, follow: false) is not none }

// The CSV files that are directly in the folder and weren't read, in the order of their bytes.
pub fn unread_files(folder: Path, names_read: [Text]) -> List<Text> {
  // A file may have been read under another name, through a link or on a disk that ignores case.
  files_read = names_read.flat_map(
    name => [false, true].filter_map(follow => file_details.metadata("{folder}/{name}", follow))
  )

  io.list_names(folder)
    .filter(name => name.lower_ascii().ends_with(".csv") and not name.starts_with("."))
    .filter(name => {
      if names_read.has(name) { return false }
      found = file_details.metadata("{folder}/{name}", follow: false) else return false
      found.kind is not :folder and not files_read.any(file => file.is_same_file(found))
    })
    .sorted_by(name => system.raw_name_bytes(name))
}
