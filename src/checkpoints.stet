// Decides when to make a checkpoint.
//
// The log asks for one by itself once it has grown by --checkpoint-bytes, or by the size of the
// last checkpoint if that's more. But size misses scans. Their records are short, yet each start
// checks them against all of the rows that they passed. So the registry keeps a StartCost, and the
// store asks a Schedule whether that calls for an early checkpoint.
import ./audits { Audit }
import ./packages { Packages }
import ./policy { Rule, stem }
import ./rows { Row }
import ./scopes { Clause }
import ./shortlists { max_searched_twins }
import ./value_sets { ValueSet }

type Nanoseconds = Int

// A start may spend this much on history, as a percentage of what it spends on rows. README.md
// promises that it takes at most about three times as long as with no scans. This makes that two
// and a half, which leaves room for the guesses below to be off.
const max_history_percent = 150

// It may also spend this much for each byte of --checkpoint-bytes. That's 8 ms by default, which
// keeps a small registry from making a checkpoint after every few scans.
const allowance_per_byte: Nanoseconds = 2

pub type Schedule {
  pub readonly checkpoint_bytes: Size,
  has_saved: Bool = false,
  cleared_history: Nanoseconds = 0,  // The registry's history as of this run's last checkpoint.
}

pub fn Schedule.new(checkpoint_bytes: Size) -> Schedule { Schedule { checkpoint_bytes } }

// A run that only reads leaves the log alone.
pub fn Schedule.calls_for_early_checkpoint(self, cost: StartCost) -> Bool {
  limit = cost.rows * max_history_percent / 100 + allowance_per_byte * @checkpoint_bytes
  @has_saved and cost.history - @cleared_history > limit
}

pub fn Schedule.note_save(edit self) { @has_saved = true }

// An attempt that failed counts too, so that it isn't repeated after every command.
pub fn Schedule.note_checkpoint(edit self, cost: StartCost) { @cleared_history = cost.history }

// A guess at how long a start would take.
pub type StartCost {
  rows: Nanoseconds = 0,     // Loading the rows, which no checkpoint can save.
  history: Nanoseconds = 0,  // Replaying the scans and rules that one would merge or leave out.
}

pub fn StartCost.new() -> StartCost { StartCost {} }

pub fn StartCost.note_write(edit self, name: Str, row: read Row?, replaced: read Row?) {
  @rows += loading(name, row) - loading(name, replaced)
}

// While its rule is kept, a checkpoint only merges a scan's batches. Its rows are still checked.
pub fn StartCost.note_batch(edit self) { @history += per_record }

// A checkpoint would leave out the rule, all of its scan, and the record that drops it.
pub fn StartCost.note_drop(edit self, audit: Audit, packages: Packages) {
  @history += replaying(audit, packages) + per_record
}

// These are rough guesses, and it's mainly their proportions that matter. After changing one, run
// test/many-scans.sh, which times starts on tables that each stress a different one.
const per_record: Nanoseconds = 800       // Reading and applying any record, apart from its rows.
const per_loaded_row: Nanoseconds = 900   // Putting a row in a draft, the table and their indexes.
const per_loaded_fact: Nanoseconds = 100  // Allocating a field and a value.
const per_fact_byte: Nanoseconds = 1      // Reading and copying their text.
const per_name_byte: Nanoseconds = 8      // Working out a name's stem, a character at a time.
const per_lookup: Nanoseconds = 350       // Finding a row in a large table.
const per_counted_stem: Nanoseconds = 10  // Seeing whether a stem has enough names for a shortlist.
const per_counted_fact: Nanoseconds = 2   // Comparing a fact's field with the one in `at-least`.
const per_search_step: Nanoseconds = 4    // One step of a binary search in a rule's values.

// Reading a row from a checkpoint.
fn loading(name: Str, version: read Row?) -> Nanoseconds {
  row = version else return 0
  facts =
    row.facts.sum(fact => per_loaded_fact + per_fact_byte * (fact.field.size + fact.value.size))
  per_loaded_row + per_name_byte * name.size + facts
}

// Replaying a rule, and its scan as far as that has come.
fn replaying(audit: Audit, packages: Packages) -> Nanoseconds {
  rule = audit.rule
  var total = per_record
  if audit.shortlist is some(list) {
    total += per_counted_stem * packages.rows.size + per_lookup * list.count_names(packages.names)
  }

  for (name, row) in packages.rows.pairs() {
    if not audit.progress.covers(name) { break }

    // A scan finds the next name, and then its row. Under a scope, it may look at its twins too.
    var lookups = 2
    if rule.spares_twins() {
      lookups += min(packages.names.count_with_stem(stem(name)), max_searched_twins)
    }

    total += lookups * (per_lookup + judging_a_fact(rule) * row.facts.size)
    if rule.kind is :distinct_names { total += per_name_byte * name.size }
  }

  total
}

fn judging_a_fact(rule: Rule) -> Nanoseconds {
  own_cost = match rule.kind {
    :each_row(:at_least(_, _)) => per_counted_fact
    :each_row(:only(_, allowed)) => searching(allowed)
    :distinct_names => 0
  }

  own_cost + matching(rule.scope.included) + matching(rule.scope.excluded)
}

fn matching(clause: Clause?) -> Nanoseconds { searching((clause else return 0).values) }

fn searching(list: ValueSet) -> Nanoseconds { per_search_step * list.values.size.bit_width() }
