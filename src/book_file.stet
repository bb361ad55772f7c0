// Keeps the record book in a file, which several games may share.
import io
import json
import settings
import ./book { Book }

// A book takes under a kilobyte, so a larger file than this isn't one, and needn't be read.
const max_bytes = 65_536

// The screen is frozen while a save waits its turn, so a game that was stopped in the middle of its
// own save mustn't hold up the others for long.
const max_wait = 2s

pub type NotABook { path: Text }

pub NotABook is Shown {
  fn text(self) -> LogLine { "{@path}: it's cut short, or isn't a record book" }
}

// `found` is what the file held beforehand, or an empty book if that isn't known.
pub data Save { found: Book, has_succeeded: Bool }

data Location { folder: Path, file: Path }

// Returns none if neither variable is set.
fn locate() -> Location? {
  folder = try (settings.path("XDG_STATE_HOME/room-for-two-balls")
    else settings.path("HOME/.local/state/room-for-two-balls"))
  Location { folder, file: "{folder}/book" }
}

// Only a plain file may be read, since reading a named pipe would hang the game.
type Entry = missing | plain_file | something_else

fn entry_at(path: Path) -> Entry {
  stat = io.stat(path) else return :missing
  if stat.kind == :file { :plain_file } else { :something_else }
}

// Fails, with a message that names the file, if it's there but can't be read as a book.
pub fn load() -> Book {
  claim never uses files except [files.read]

  place = locate() else return Book.empty()
  match entry_at(place.file) {
    :missing => Book.empty()
    :plain_file => decode(io.read(place.file, max_bytes), place.file)
    :something_else => fail NotABook { path: place.file.display() }
  }
}

fn decode(contents: [u8], path: Path) -> Book {
  json.decode_saved<Book>(contents) catch _ { fail NotABook { path: path.display() } }
}

// Adds these records to the file's, wherever they're better.
pub fn save(ours: Book) -> Save {
  // `io.update` takes turns with other games, and replaces the file whole or not at all.
  claim never uses files except [files.read, io.make_folders, io.update]

  var found: Book? = none

  // An outing that has ended counts, even if a signal has just told the game to stop.
  has_succeeded = as_cleanup(() => {
    place = locate() else return false
    match entry_at(place.file) {
      :missing => io.make_folders(place.folder)
      :plain_file => {}
      :something_else => return false
    }

    io.update(place.file, max_bytes, max_wait, contents => {
      (theirs, rewritten) = rewrite(contents, ours, place.file)
      found = theirs
      rewritten
    })

    true
  }) catch _ {
    false
  }

  // A file that couldn't be locked, as on a full or read-only disk, may still have better records.
  Save { found: found else (load() catch _ { Book.empty() }), has_succeeded }
}

// Says that a save has failed, and names the file if there's a place for one.
pub fn failed_save_message() -> LogLine {
  place = (locate() catch _ { none }) else return "couldn't save the book"
  "couldn't save the book in {place.file.display()}"
}

// Returns the book that's in the file, and what to put in its place.
fn rewrite(contents: [u8]?, ours: Book, path: Path) -> (Book, List<u8>) {
  claim if contents is none { succeeds and result.0 == Book.empty() }
  claim every theirs: Book {
    if contents is some(saved) and json.spells(saved, theirs) { succeeds and result.0 == theirs }
  }

  claim if succeeds { json.spells(result.1, result.0.merged(ours)) }

  theirs = if contents is some(saved) { decode(saved, path) } else { Book.empty() }
  (theirs, json.encode(theirs.merged(ours)).into_bytes())
}
