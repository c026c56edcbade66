// A draft's shortlists: one of the writes that each scoped distinct-names rule covers.
import ./drafts { Write }
import ./names { NameIndex }
import ./scopes { Scope }
import ./shortlists { Shortlist }

// Which twin a refusal names depends on how its shortlist grew. So a few are kept after their rules
// are dropped, for a rule that's added again to go on naming the same one.
const max_spares = 4

data Watch { scope: Scope, shortlist: Shortlist, is_spare: Bool = false }

pub type Watches { all: List<Watch> = [] }

pub fn Watches.new() -> Watches { Watches {} }

// No shortlist omits a write that its scope covers.
pub spec fn Watches.fit(self, writes: Map<Text, Write>) -> Bool {
  every watch in @all {
    every name: Text {
      if is_covered(writes, watch.scope, name) { not watch.shortlist.omits(name) }
    }
  }
}

pub fn is_covered(writes: Map<Text, Write>, scope: Scope, name: Str) -> Bool {
  writes.get(name) is some(write) and scope.covers(write.row)
}

// Watches this scope, or takes its spare back into use. `kept` has the writes that aren't deletes.
pub fn Watches.start(edit self, writes: Map<Text, Write>, kept: NameIndex, scope: Scope) {
  if edit @all.first_where(watch => watch.scope == scope) is some(known) {
    known.is_spare = false
    return
  }

  shortlist = Shortlist.of(kept, name => is_covered(writes, scope, name))
  @all.push(Watch { scope, shortlist })
}

// Makes this scope's watch a spare, and drops the oldest spare if that makes too many.
pub fn Watches.retire(edit self, scope: Scope) {
  if edit @all.first_where(watch => watch.scope == scope) is some(known) { known.is_spare = true }
  if @all.count(watch => watch.is_spare) > max_spares
      and @all.find_where(watch => watch.is_spare) is some(oldest) {
    _ = @all.remove(oldest)
  }
}

pub fn Watches.follow_write(edit self, writes: Map<Text, Write>, kept: NameIndex, name: Str) {
  for edit watch in @all {
    watch.shortlist.follow_write(kept, name, other => is_covered(writes, watch.scope, other))
  }
}

pub fn Watches.shortlist_for(self, scope: Scope) -> read Shortlist? {
  claim every writes: Map<Text, Write> {
    every name: Text {
      if @fit(writes) and result is some(shortlist) and is_covered(writes, scope, name) {
        not shortlist.omits(name)
      }
    }
  }

  (try @all.first_where(watch => watch.scope == scope)).shortlist
}
