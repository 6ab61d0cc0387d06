#!/bin/sh
# However a run's output is saved in the tree, it's what the run would have printed elsewhere, and
# the tree ends up the same.
set -eu

# The link's name puts an old key in a note on standard error.
new_tree() {
  rm -rf etc
  mkdir etc
  printf 'ssl on;\n' | tee etc/b > etc/y
  ln -s b 'etc/an ssl link'
}

# Each of these runs a command, and saves all that it prints in the file $log.
overwrite() { "$@" > "$log" 2>&1; }
through_tee() { : > "$log"; "$@" 2>&1 | tee "$log" > /dev/null; }
append() { echo 'earlier: ssl -> tls' > "$log"; "$@" >> "$log" 2>&1; }
append_report() { echo 'earlier: ssl -> tls' > "$log"; "$@" >> "$log" 2> /dev/null; }
append_notes() { echo 'earlier: ssl -> tls' > "$log"; "$@" 2>> "$log" > /dev/null; }

printf 'ssl tls\n' > table
for save in overwrite through_tee append append_report append_notes; do
  for flag in --write --; do
    new_tree
    log=expected.log
    $save "$PROGRAM" $flag table etc
    rm -rf expected 'etc/an ssl link'
    mv etc expected

    # The log's turn would come first, in the middle or last.
    for log in etc/a etc/m etc/z; do
      echo "$save $flag $log"
      new_tree
      $save "$PROGRAM" $flag table etc
      diff expected.log "$log"
      rm "$log" 'etc/an ssl link'
      diff -r expected etc
    done
  done
done
