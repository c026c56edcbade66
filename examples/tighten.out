wrote left-pad
wrote left_pad
wrote minimist
wrote request
eve: began
eve: wrote chalk
policy: rule two: enforced, waiting for eve
policy: rule names: enforced, waiting for eve
mal: refused: mini.mist would break rule names, as a twin of minimist
policy: rule two: waiting for eve
eve: committed
policy: rule two: scanned through left-pad, 2 violations so far
ann: wrote left-pad
dee: wrote request
policy: rule two: scanned through minimist, 2 violations so far
policy: rule two: scan complete, 2 violations to fix
policy: rule names: scan complete, 2 violations to fix
policy: rule two: scan complete, 2 violations to fix
policy:   chalk
policy:   left-pad
policy: rule two: a fresh check finds 2 violations
policy:   chalk
policy:   left-pad
policy: deleted left_pad
rule names: valid
ann: wrote left-pad
eve: wrote chalk
rule two: valid
4 packages, 2 rules
rule names (distinct-names): valid
rule two (at-least 2 maintainers): valid
