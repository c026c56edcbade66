// Keeps the registry in a folder, as a write-ahead log of its changes.
import bytes
import error
import server/wal
import ./changes { Change }
import ./registry { Registry }

// A record of nothing but this byte is padding. No Change is written that way.
const padding_byte: u8 = '.'

pub unique type Store {
  log: wal.BlockingLog,
  checkpoint_bytes: Size,
  log_bytes: Int,  // The size of the log's records.
  has_saved: Bool = false,
  cleared_cost: Int = 0,  // The registry's history_cost at this run's last checkpoint.
}

// Creates the folder if it's missing, and keeps other processes out of it until the program ends.
pub fn open(folder: Path, checkpoint_bytes: Size) -> (Store, Registry) {
  var registry = Registry.new(), log_bytes = 0
  var log = wal.open_blocking(folder, "registry", record => {
    log_bytes += record.size
    is_padding(record) or changes.replay(edit registry, record)
  })

  // Until then, what was replayed may not be durable, so it can't be shown.
  if not log.repair() { fail error.other("there's no room to recover from a crash") }
  log.set_checkpoint_size(checkpoint_bytes)
  (Store { log, checkpoint_bytes, log_bytes }, registry)
}

fn is_padding(record: [u8]) -> Bool {
  not record.is_empty() and record.all(byte => byte == padding_byte)
}

// Returns once the change is on disk.
pub fn Store.save(edit self, change: Change) {
  claim if succeeds {
    any wal.BlockingLog.append(_, record) returned _ { bytes.spells(record, change) }
  }

  claim wal.BlockingLog.append.calls.size <= 1

  @append(bytes.encode(change))
  @has_saved = true
}

inline fn Store.append(edit self, record: [u8]) {
  @log.append(record)
  @log_bytes += record.size
}

// Replaces the log with a checkpoint if it has grown long, or slow to replay. All of the registry's
// changes have to have been saved.
pub fn Store.compact_if_due(edit self, registry: Registry) {
  if not @checkpoint_if_long(registry) and @has_saved and @is_slow_to_replay(registry) {
    @force_checkpoint(registry)
  }
}

// A scan's records are short, but each start checks them against all of the rows that they passed.
fn Store.is_slow_to_replay(self, registry: Registry) -> Bool {
  registry.history_cost - @cleared_cost > registry.load_cost * 3 / 2 + 2 * @checkpoint_bytes
}

// Returns true if a checkpoint was tried. If that fails, the log says so, and tries again later.
fn Store.checkpoint_if_long(edit self, registry: Registry) -> Bool {
  var written: Int? = none
  @log.checkpoint_if_due(put => {
    var size = 0
    changes.write_checkpoint(registry, record => {
      put(record)
      size += record.size
    })

    written = size
  })

  @log_bytes = written else return false
  @cleared_cost = registry.history_cost
  true
}

// The log only makes a checkpoint once it has grown by the size of the last one, so this pads it
// until it has. Nothing is lost if that fails, so the run goes on.
fn Store.force_checkpoint(edit self, registry: Registry) {
  @log.set_checkpoint_size(0)
  padding = List.filled(@log_bytes / 4 + 100, padding_byte)
  var pieces_left = 10
  while not @checkpoint_if_long(registry) and pieces_left > 0 {
    pieces_left -= 1
    @append(padding) catch e {
      Log.line("couldn't make a checkpoint, so starts may be slow: {e}")
      break
    }
  }

  @log.set_checkpoint_size(@checkpoint_bytes)
  @cleared_cost = registry.history_cost
}
