// Keeps the records in a file, which other copies of the game may be using too.
import bytes
import crc { crc32 }
import io
import settings
import ./night_id { NightId }
import ./records { Records, better }

// Another copy needs far less than this to save, unless it has been stopped.
const time_to_wait = 3s

const checksum_size = 4

type Damaged {}

fn records_folder() -> Path {
  settings.path("XDG_STATE_HOME/one-ledge-too-few")
    else settings.path("HOME/.local/state/one-ledge-too-few")
    else fail settings.invalid("HOME", "it isn't set")
}

// The saved records, or none if they can't be read.
pub fn load() -> Records? {
  claim never uses files except [files.read]

  {
    file: Path = "{records_folder()}/records"

    // Reading a pipe could wait forever.
    if io.stat(file) is some(stat) and stat.kind != :file { return none }
    contents = io.read(file) catch io.Error { reason: :missing, .. } { return Records.new() }
    decode(contents)
  } catch _ {
    none
  }
}

// Adds these records to the saved ones, and returns what's then known to be saved. That's none if
// the file can't be read, and lacks some of these if it can't be written.
pub fn save(mine: Records) -> Records? {
  // A win is saved even if a signal is already stopping the program.
  as_cleanup(() => {
    before = try load()
    {
      folder = records_folder()
      io.make_folders(folder)
      io.update("{folder}/records", wait: time_to_wait, contents => updated(contents, mine))
    } catch _ {
      return before
    }

    load()
  })
}

fn updated(contents: [u8]?, mine: Records) -> List<u8> {
  // Damaged records are never replaced, and otherwise each night gets the better of its two times.
  spec before = if contents is some(saved) { decode(saved) } else { Records.new() }
  claim fails == (before is none)
  claim if succeeds and before is some(theirs) and decode(result) returns read_back {
    read_back is some(after) and every night: NightId {
      after.best.get(night) == better(theirs.best.get(night), mine.best.get(night))
    }
  }

  var records = if contents is some(saved) {
    decode(saved) else fail Damaged {}
  } else {
    Records.new()
  }

  records.merge(mine)
  encode(records)
}

// The file ends with a checksum, so that a damaged time can't pass for one that was flown.
fn encode(records: Records) -> List<u8> {
  claim decode(result) == records

  var contents = bytes.encode(records)
  contents.put_le32(crc32(0, contents))
  contents
}

fn decode(contents: [u8]) -> Records? {
  end = contents.size - checksum_size
  if try contents.le32(end) != crc32(0, contents[..end]) { return none }
  bytes.try_decode<Records>(contents[..end])
}
