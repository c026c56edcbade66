// A write has an excuse from each rule that was added after it was made. transactions.stet says
// which excuses last through an edit.
part of drafts

pub spec fn Draft.is_excused(self, rule_name: Str, name: Str) -> Bool {
  @writes.get(name) is some(write) and write.excused.has(rule_name)
}

pub spec fn Draft.keeps_excuses(self, earlier: Draft) -> Bool {
  every rule_name: Text {
    every name: Text {
      @is_excused(rule_name, name) or not earlier.is_excused(rule_name, name)
    }
  }
}

pub spec fn Draft.gains_only_excuse(self, earlier: Draft, rule_name: Str) -> Bool {
  every name, write in @writes {
    every excuse in write.excused { excuse == rule_name or earlier.is_excused(excuse, name) }
  }
}

pub spec fn Draft.lacks_only_excuse(self, earlier: Draft, rule_name: Str) -> Bool {
  every name, write in @writes {
    every other: Text {
      write.excused.has(other) == (other != rule_name and earlier.is_excused(other, name))
    }
  }
}

// Notes that the writes so far were made before this rule was added.
pub fn Draft.excuse_from(edit self, rule_name: Str) {
  claim @has_same_rows(old self) and @keeps_places(old self) and @keeps_excuses(old self)
  claim every _, write in @writes { write.excused.has(rule_name) }
  claim @gains_only_excuse(old self, rule_name)

  for _, edit write in @writes { write.excused.push_unique(rule_name) }
}

pub fn Draft.forget_excuses(edit self, rule_name: Str) {
  claim @has_same_rows(old self) and @keeps_places(old self)
  claim @lacks_only_excuse(old self, rule_name)

  for _, edit write in @writes { write.forget_excuse(rule_name) }
}

fn Write.forget_excuse(edit self, rule_name: Str) {
  claim @row == old @row
  claim every other: Text {
    @excused.has(other) == (other != rule_name and (old @excused).has(other))
  }

  @excused.retain(other => other != rule_name)
}

// A write of this name or of a twin is older than the rule.
pub spec fn Draft.excuses_stem(self, rule_name: Str, name: Str) -> Bool {
  @is_excused(rule_name, name)
    or any twin: Text { are_twins(name, twin) and @is_excused(rule_name, twin) }
}

// Returns the stem of each write that's older than the rule.
pub fn Draft.excused_stems(self, rule_name: Str) -> Set<Text> {
  claim every name: Text { result.has(stem(name)) == @excuses_stem(rule_name, name) }

  var stems = Set<Text>()
  for name, write in @writes {
    invariant every key: Text {
      stems.has(key) == any other: Text {
        not _rest.has(other) and @is_excused(rule_name, other) and stem(other) == key
      }
    }

    if write.excused.has(rule_name) { stems.add(stem(name)) }
  }

  stems
}
