// Keeps the registry in a folder, as a write-ahead log of its changes.
import bytes
import error
import server/wal
import ./changes { Change }
import ./checkpoints { Schedule }
import ./registry { Registry }

// A record of nothing but this byte is padding. No Change is written that way.
const padding_byte: u8 = '.'

// Padding comes in pieces of a quarter of the log, which is at least as large as its checkpoint. So
// only that quarter is held in memory, and the padding overshoots by no more than that.
const padding_pieces_per_log = 4

// `log_bytes` leaves out the log's own framing of each record, which is most of a tiny log. With
// this much more in each piece, even such a log is soon due.
const extra_padding_bytes = 100

// This is two and a half times the log, which allows for that framing. If the log still isn't due,
// it must be putting off a checkpoint that has failed, and more padding would only fill the disk.
const max_padding_pieces = 10

pub unique type Store {
  log: wal.BlockingLog,
  log_bytes: Int,  // The size of the log's records.
  schedule: Schedule,
}

// Creates the folder if it's missing, and keeps other processes out of it until the program ends.
pub fn open(folder: Path, checkpoint_bytes: Size) -> (Store, Registry) {
  var registry = Registry.new(), log_bytes = 0
  var log = wal.open_blocking(folder, "registry", record => {
    log_bytes += record.size
    is_padding(record) or changes.replay(edit registry, record)
  })

  // Until then, what was replayed may not be durable, so it can't be shown.
  if not log.repair() { fail error.other("there's no room to recover from a crash") }
  log.set_checkpoint_size(checkpoint_bytes)
  (Store { log, log_bytes, schedule: Schedule(checkpoint_bytes) }, registry)
}

fn is_padding(record: [u8]) -> Bool {
  not record.is_empty() and record.all(byte => byte == padding_byte)
}

// Returns once the change is on disk.
pub fn Store.save(edit self, change: Change) {
  claim if succeeds {
    any wal.BlockingLog.append(_, record) returned _ { bytes.spells(record, change) }
  }

  claim wal.BlockingLog.append.calls.size <= 1

  @append(bytes.encode(change))
  @schedule.note_save()
}

inline fn Store.append(edit self, record: [u8]) {
  @log.append(record)
  @log_bytes += record.size
}

// Replaces the log with a checkpoint if one is due, as checkpoints.stet explains. All of the
// registry's changes have to have been saved.
pub fn Store.compact_if_due(edit self, registry: Registry) {
  if @checkpoint_if_long(registry) { return }
  if @schedule.calls_for_early_checkpoint(registry.start_cost) { @force_checkpoint(registry) }
}

// Returns true if a checkpoint was tried. If that fails, the log says so, and tries again later.
fn Store.checkpoint_if_long(edit self, registry: Registry) -> Bool {
  var written: Int? = none
  @log.checkpoint_if_due(put => {
    var size = 0
    changes.write_checkpoint(registry, record => {
      put(record)
      size += record.size
    })

    written = size
  })

  @log_bytes = written else return false
  @schedule.note_checkpoint(registry.start_cost)
  true
}

// The log only makes a checkpoint once it has grown by the size of the last one, so this pads it
// until it has. Nothing is lost if that fails, so the run goes on.
fn Store.force_checkpoint(edit self, registry: Registry) {
  @log.set_checkpoint_size(0)
  padding = List.filled(@log_bytes / padding_pieces_per_log + extra_padding_bytes, padding_byte)
  var pieces_left = max_padding_pieces
  while not @checkpoint_if_long(registry) and pieces_left > 0 {
    pieces_left -= 1
    @append(padding) catch e {
      Log.line("couldn't make a checkpoint, so starts may be slow: {e}")
      break
    }
  }

  @log.set_checkpoint_size(@schedule.checkpoint_bytes)
  @schedule.note_checkpoint(registry.start_cost)
}
