// The engine with its log in memory, for tests that drive it a line at a time.
import bytes
import /src/audits { BatchSize }
import /src/changes
import /src/registry { Registry }
import /src/script
import /src/sessions { Reply, Sessions }

pub type Rig { sessions: Sessions, log: List<List<u8>> = [], restarts: Int = 0 }

pub fn Rig.new() -> Rig { Rig { sessions: Sessions(Registry.new()) } }

fn save(edit log: List<List<u8>>, reply: Reply) {
  if reply.change is some(change) { log.push(bytes.encode(change)) }
}

// Returns the command's last reply.
pub fn Rig.ask(edit self, text: Str) -> Reply {
  var replies = List<Reply>()
  @sessions.run(script.parse(text) else panic("a command"), reply => replies.push(reply))
  expect replies.size == 1 or text.starts_with("finish")
  for reply in replies { save(edit @log, reply) }
  replies.pop() else panic("a reply")
}

// What --auto-scan does after each command.
pub fn Rig.advance_scans(edit self, size: BatchSize) {
  @sessions.advance_scans(size, reply => save(edit @log, reply))
}

// Keeps only the log. Every other time, that's first replaced by a checkpoint.
pub fn Rig.restart(edit self) {
  @restarts += 1
  if @restarts % 2 == 0 {
    @log.clear()
    changes.write_checkpoint(@sessions.database.registry, record => @log.push(copy record))
  }

  var registry = Registry.new()
  for record in @log { expect changes.replay(edit registry, record) }
  @sessions = Sessions(registry)
}
