#!/bin/sh
# Runs README.md's commands to back up and restore, as they're printed. It runs in an empty folder.
set -eu

readme=$(realpath "$(dirname "$0")/../README.md")

# Prints the block of code that follows the line that starts with $1.
printed() {
  awk -v lead="$1" 'index($0, lead) == 1 { found = 1 }
    found && /^```/ { if (inside) exit; inside = 1; next }
    inside' "$readme" | grep .
}

backup_commands=$(printed 'To back up')
restore_commands=$(printed 'To restore')
back_up() { sh -c "$backup_commands"; }
restore() { sh -c "$restore_commands"; }

quietly() { "$PROGRAM" "$@" > /dev/null 2>&1; }
contents() { for command in check dump changes report; do "$PROGRAM" "$1" "$command"; done; }

# Fails unless the store $1 has the contents that are in the file $2.
expect_contents() { contents "$1" | diff "$2" -; }

new_store() {
  quietly "$1" init
  quietly "$1" variety Freedom 7
  quietly "$1" harvest H1 Freedom 2027-01-01 100
}

# A second backup has the harvest that was added after the first.
new_store roses
back_up
quietly roses harvest H2 Freedom 2027-01-02 80
back_up
contents roses > expected
expect_contents backup expected

# Restoring undoes a later change, and brings back a folder that's been lost.
quietly roses void harvest H1
restore
expect_contents roses expected
rm -r roses
restore
expect_contents roses expected

# A backup that's made through a link doesn't follow the live store.
rm -r backup
mv roses elsewhere
ln -s elsewhere roses
back_up
quietly roses void harvest H1
expect_contents backup expected

# The rest goes through the states that the two paths can be in, each in a folder of its own.
top=$PWD
trap 'test $? -eq 0 || cat "$top/case"' EXIT

# Makes the store, and says which case this is if the script stops.
begin() {
  echo "case: $*" > "$top/case"
  cd "$(mktemp -d -p "$top")"
  if [ "$1" = link ]; then mkdir 'else where' && ln -s 'else where' roses; fi
  new_store roses
  chmod 750 roses/
}

# Voiding a row with a long id leaves so much garbage that the pages move to a new file.
compact() {
  long_id=$(printf '%025000d' 0)
  pages=$(echo roses/pages.*)
  quietly roses shipment "$long_id" Freedom 2026-01-01 1
  quietly roses void shipment "$long_id"
  test ! -e "$pages"
}

# Fails unless a change to either store leaves the other's files alone.
expect_independent() {
  for pair in 'roses backup' 'backup roses'; do
    set -- $pair
    cksum "$2"/* > sums
    quietly "$1" harvest "only in $1" Freedom 2027-01-03 1
    cksum "$2"/* | diff sums -
  done
}

for store in folder link; do
  for earlier in none empty backup compacted other_store other_disk same_folder hard_links; do
    begin "$store" "backed up over $earlier"
    case $earlier in
      empty) mkdir backup ;;
      backup) back_up ;;
      compacted) back_up; compact ;;
      other_store) quietly backup init; quietly backup variety White 5 ;;
      other_disk) mkdir disk; echo kept > disk/letter; ln -s disk backup ;;
      same_folder) ln -s "$(realpath roses)" backup ;;
      hard_links) cp -al roses/. backup ;;
    esac

    quietly roses harvest H2 Freedom 2027-01-02 80
    contents roses > expected
    back_up
    expect_contents backup expected
    expect_contents roses expected
    case $earlier in
      other_disk) expect_contents disk expected; rm disk/letter ;;
      none) test "$(stat -c %a backup)" = 750 ;;
    esac

    test "$(ls -A backup/)" = "$(ls -A roses/)"
    expect_independent
  done

  for since in nothing changed compacted damaged headless lost; do
    begin "$store" "restored after $since"
    back_up
    contents roses > expected
    case $since in
      changed) quietly roses void harvest H1 ;;
      compacted) compact ;;
      damaged) : > roses/pages.1 ;;
      headless) rm roses/head ;;
      lost) rm -r "$(realpath roses)" ;;
    esac

    restore
    expect_contents roses expected
    expect_contents backup expected
    test "$(stat -Lc %a roses)" = 750
    if [ "$store" = link ]; then expect_contents 'else where' expected; fi
    expect_independent
  done

  # When there's nothing whole to copy, the command fails, and the good store is left as it was.
  for missing in . head pages.1; do
    for direction in 'back_up roses backup' 'restore backup roses'; do
      set -- $direction
      begin "$store" "$1 without $2/$missing"
      back_up
      contents "$3" > expected
      rm -r "$(realpath "$2/$missing")"
      if "$1" 2> /dev/null; then exit 1; fi
      expect_contents "$3" expected
      test "$(ls -A "$3/" | xargs)" = 'head pages.1'
      test ! -f "$2"
    done
  done

  # A link to the live store is no backup, and restoring from it mustn't seem to work.
  begin "$store" "restored from itself"
  ln -s "$(realpath roses)" backup
  contents roses > expected
  if restore 2> /dev/null; then exit 1; fi
  expect_contents roses expected

  # Both wait for a change that's under way, and so come after it.
  for direction in 'back_up backup' 'restore roses'; do
    set -- $direction
    begin "$store" "$1 while the store is locked"
    back_up
    quietly roses void harvest H1
    cp -a "$2/." before
    exec 9< roses/
    flock 9
    (exec 9<&-; "$1") &
    sleep 0.3
    diff -r before "$2/"
    exec 9<&-
    wait $!
    contents roses > expected
    expect_contents backup expected
  done
done
