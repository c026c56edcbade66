// Keeps the registry in a folder, as a write-ahead log of its changes.
import bytes
import error
import server/wal
import ./changes { Change }
import ./registry { Registry }

pub unique type Store { log: wal.BlockingLog }

// Creates the folder if it's missing, and keeps other processes out of it until the program ends.
pub fn open(folder: Path, checkpoint_bytes: Size) -> (Store, Registry) {
  var registry = Registry.new()
  var log = wal.open_blocking(folder, "registry", record => changes.replay(edit registry, record))

  // Until then, what was replayed may not be durable, so it can't be shown.
  if not log.repair() { fail error.other("there's no room to recover from a crash") }
  log.set_checkpoint_size(checkpoint_bytes)
  (Store { log }, registry)
}

// Returns once the change is on disk.
pub fn Store.save(edit self, change: Change) {
  claim if succeeds {
    any wal.BlockingLog.append(_, record) returned _ { bytes.spells(record, change) }
  }

  claim wal.BlockingLog.append.calls.size <= 1

  @log.append(bytes.encode(change))
}

// Replaces the log with a checkpoint if it has grown long. All of the registry's changes have to
// have been saved.
pub fn Store.compact_if_due(edit self, registry: Registry) {
  @log.checkpoint_if_due(put => changes.write_checkpoint(registry, put))
}
