# The registry has some history before any rule does.
put left-pad version=1.3.0 maintainers=ann
put left_pad version=0.0.1 maintainers=mal,lory
put minimist version=1.2.8 maintainers=bob,cy
put request version=2.88.2 maintainers=dee

# Eve's publish is still in flight when the rules arrive.
eve: begin
eve: put chalk version=5.0.0 maintainers=eve
policy: add-rule two at-least 2 maintainers
policy: add-rule names distinct-names

# New writes are checked at once, but the scan has to wait for Eve.
mal: put mini.mist version=0.0.1 maintainers=mal,lory
policy: scan two 2
eve: commit
policy: scan two 2

# People go on working behind the scan and ahead of it.
ann: set left-pad version=1.3.1
dee: set request maintainers=dee,eve
policy: finish two 2
policy: finish names
policy: violations two
policy: check two

# Each rule becomes valid with its last fix.
policy: delete left_pad
ann: set left-pad maintainers=ann,bob
eve: set chalk maintainers=eve,ann
status
