#!/bin/sh
# Runs README.md's commands to back up and restore, as they're printed. It runs in an empty folder.
set -eu

readme=$(realpath "$(dirname "$0")/../README.md")

# Prints the block of code that follows the line that starts with $1.
printed() {
  awk -v lead="$1" 'index($0, lead) == 1 { found = 1 }
    found && /^```/ { if (inside) exit; inside = 1; next }
    inside' "$readme" | grep .
}

backup_commands=$(printed 'To back up')
restore_commands=$(printed 'To restore')
back_up() { sh -c "$backup_commands"; }
restore() { sh -c "$restore_commands"; }

quietly() { "$PROGRAM" "$@" > /dev/null 2>&1; }
contents() { for command in check dump changes report; do "$PROGRAM" "$1" "$command"; done; }

# Fails unless the store $1 has the contents that are in the file $2.
expect_contents() { contents "$1" | diff "$2" -; }

new_store() {
  quietly "$1" init
  quietly "$1" variety Freedom 7
  quietly "$1" harvest H1 Freedom 2027-01-01 100
}

# A second backup has the harvest that was added after the first.
new_store roses
back_up
quietly roses harvest H2 Freedom 2027-01-02 80
back_up
contents roses > expected
expect_contents backup expected

# Restoring undoes a later change, and brings back a folder that's been lost.
quietly roses void harvest H1
restore
expect_contents roses expected
rm -r roses
restore
expect_contents roses expected

# A backup that's made through a link doesn't follow the live store.
rm -r backup
mv roses elsewhere
ln -s elsewhere roses
back_up
quietly roses void harvest H1
expect_contents backup expected
