#!/bin/sh
# However a run's output is saved in the tree, it's what the run would have printed elsewhere, and
# the tree ends up the same.
set -eu

# The link's name puts an old key in a note on standard error.
new_tree() {
  rm -rf etc
  mkdir etc
  printf 'ssl on;\n' | tee etc/b > etc/y
  ln -s b 'etc/an ssl link'
}

# Each of these runs a command, and saves all that it prints in the file $log.
overwrite() { "$@" > "$log" 2>&1; }
through_tee() { : > "$log"; "$@" 2>&1 | tee "$log" > /dev/null; }
append() { echo 'earlier: ssl -> tls' > "$log"; "$@" >> "$log" 2>&1; }
append_report() { echo 'earlier: ssl -> tls' > "$log"; "$@" >> "$log" 2> /dev/null; }
append_notes() { echo 'earlier: ssl -> tls' > "$log"; "$@" 2>> "$log" > /dev/null; }

printf 'ssl tls\n' > table
for save in overwrite through_tee append append_report append_notes; do
  for flag in --write --; do
    new_tree
    log=expected.log
    $save "$PROGRAM" $flag table etc
    rm -rf expected 'etc/an ssl link'
    mv etc expected

    # The log's turn would come first, in the middle or last.
    for log in etc/a etc/m etc/z; do
      echo "$save $flag $log"
      new_tree
      $save "$PROGRAM" $flag table etc
      diff expected.log "$log"
      rm "$log" 'etc/an ssl link'
      diff -r expected etc
    done
  done
done

# The rest have a tree whose report would come between its two files.
tree_around_report() {
  rm -rf t
  mkdir t
  printf 'ssl on\n' | tee t/a > t/z
  for number in $(seq 100); do printf 'port 1\n' > "t/b$number"; done
}

expect_whole_report() {
  test "$(cat t/a t/z)" = "$(printf 'tls on\ntls on')"
  test "$(echo t/*.bak*)" = 't/a.bak t/z.bak'
  printf 't/a:1: ssl -> tls\nt/z:1: ssl -> tls\nrewrote 2 keys in 2 files\n' | diff - "$1"
}

echo 'the report alone, through >'
tree_around_report
"$PROGRAM" --write table t > t/report 2> notes
printf 't/a:1: ssl -> tls\nt/z:1: ssl -> tls\n' | diff - t/report
cat t/report notes > both
expect_whole_report both

# tee empties the dry run's report either before the tree is listed, or after.
for delay in 0 0 0 0 0 0 0 0 0 0 0.01 0.1; do
  echo "tee over an earlier report, after $delay s"
  tree_around_report
  "$PROGRAM" table t 2> /dev/null | tee t/report > /dev/null
  "$PROGRAM" --write table t 2>&1 | { sleep $delay; tee t/report; } > /dev/null
  expect_whole_report t/report
done

# After 10 s, a run says that it's waiting, so its report isn't empty when the tree is listed. Here
# that note has an old key, and t/0 has its turn before anything else is printed.
echo 'tee while waiting for another run'
tree_around_report
printf 'ssl tls\nlock mutex\n' > table
flock t sh -c ': > locked; sleep 12' &
until [ -e locked ]; do sleep 0.1; done
"$PROGRAM" --write table t 2>&1 | tee t/0 t/report > /dev/null
wait
for log in t/0 t/report; do
  head -n 1 $log | grep -q '^waiting for the lock on t: '
  tail -n +2 $log > rest
  expect_whole_report rest
done
