// The file that holds a Cafe between runs.
import io
import json
import ./cafe { Cafe }
import ./refusal { Refusal }

// Most commands refuse to run without the file, since that usually means the wrong folder.
pub type IfMissing = start | refuse

fn no_records(path: Path) -> Refusal {
  Refusal {
    message: "there are no records in {path}. Add a box first, or name the file with --data",
  }
}

fn decode(path: Path, saved: [u8]) -> Cafe {
  json.decode_saved<Cafe>(saved) catch e {
    fail Refusal { message: "the records in {path} can't be read: {e}" }
  }
}

fn open(path: Path, contents: [u8]?, if_missing: IfMissing) -> Cafe {
  if contents is some(saved) { return decode(path, saved) }
  if if_missing is :refuse { fail no_records(path) }
  Cafe.new()
}

fn encode(cafe: Cafe) -> List<u8> { json.encode(cafe).into_bytes() }

// What's saved reads back the same.
pub proof fn reads_back(path: Path, cafe: Cafe) { claim decode(path, encode(cafe)) == cafe }

pub fn load(path: Path) -> Cafe {
  saved = io.read(path) catch io.Error { reason: :missing, .. } { fail no_records(path) }
  decode(path, saved)
}

// Saves a change while other runs wait their turn, and returns the change's message. If the change
// is refused, the file stays as it was.
pub fn change(
  path: Path,
  if_missing: IfMissing,
  apply: readonly fn(edit Cafe) -> Text fails Refusal,
) -> Text {
  claim never uses files except [io.update]
  claim if succeeds { io.update returned _ }

  var message = ""
  io.update(path, contents => {
    var changed = open(path, contents, if_missing)
    message = apply(edit changed)
    encode(changed)
  })

  message
}
