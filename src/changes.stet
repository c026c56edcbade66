// The records of the log. Replaying them in order rebuilds a Registry.
import bytes { Bytes }
import ./audits { Progress }
import ./drafts { Write }
import ./policy { Rule }

pub type Change =
  | committed(writes: Map<Text, Write>)
  | rule_added(rule_name: Text, rule: Rule)
  | rule_dropped(rule_name: Text)
  | scanned(rule_name: Text, goal: Progress, found: List<Text>)

pub Change is Bytes { is_saved = true }
