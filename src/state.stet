// The folder in which the worker keeps its promises from one run to the next.
import bytes { Bytes }
import error
import io
import ./dispatch { Snapshot }
import ./ledger { Misfit }

// `unsent` has the notices of the last change, until they're known to have been written.
pub data Saved { snapshot: Snapshot = Snapshot {}, unsent: Text = "" }

pub Saved is Bytes { is_saved = true }

claim every saved: Saved { bytes.try_decode<Saved>(bytes.encode(saved)) == saved }

pub type StateFolder { file: Path, _lock: io.Lock }

pub fn StateFolder.open(folder: Path) -> StateFolder {
  io.make_folders(folder)
  lock = io.lock("{folder}/lock", 0s) catch io.Error { reason: :busy, .. } {
    fail error.other("another worker is using that state folder")
  }

  StateFolder { file: "{folder}/state", _lock: lock }
}

pub fn StateFolder.load(self) -> Saved {
  contents = io.read(@file) catch io.Error { reason: :missing, .. } { return Saved {} }
  bytes.try_decode<Saved>(contents) else fail Misfit.damaged
}

// The file is private, because it says who is carrying how much, and where.
pub fn StateFolder.save(self, saved: Saved) {
  claim if succeeds {
    last io.save_private(path, contents) returned _
      and path == @file
      and bytes.try_decode<Saved>(contents) == saved
  }

  io.save_private(@file, bytes.encode(saved))
}
