#!/bin/sh
# Migrates a tree of 500 files and one file of a million lines, with a table of 2,000 keys.
set -eu

# Prints a configuration with $1 lines, whose keys start with $2.
config() {
  awk -v lines="$1" -v prefix="$2" 'BEGIN {
    for (i = 0; i < lines; i++) printf "%s_%d \"old_1\"; # old_2\n", prefix, i % 2000
  }'
}

awk 'BEGIN { for (i = 0; i < 2000; i++) print "old_" i, "newer_" i }' > table
config 100 old > small.old
config 100 newer > small.new
for site in $(seq 500); do
  mkdir -p "etc/$site"
  cp small.old "etc/$site/conf"
done
config 1000000 old > etc/large

"$PROGRAM" --write table etc > out 2> err
echo 'rewrote 1,050,000 keys in 501 files' | diff - err
test "$(tail -n 1 out)" = 'etc/large:1000000: old_1999 -> newer_1999'
config 1000000 newer | cmp - etc/large
config 1000000 old | cmp - etc/large.bak
for site in $(seq 500); do
  cmp small.new "etc/$site/conf"
  cmp small.old "etc/$site/conf.bak"
done

"$PROGRAM" --write table etc > out 2> err
echo 'rewrote 0 keys in 0 files' | diff - err

# A long string is found, and its line counted, at the very end of a large file.
mkdir long
{ cat etc/large.bak; printf 'old_1 "a\nb";\n'; } > long/conf
code=0
"$PROGRAM" --write table long > out 2> err || code=$?
test "$code" = 1
test ! -s out
grep -qF 'long/conf:1000001: not migrated, as a string spans lines' err

# Each of a million marks may open a hidden string or comment. None is looked past again and again,
# and the key in doubt is found after them all.
mkdir hidden
for mark in '"${" ' '"$(a"\n' "a'b\\n" '# /* \n' '# "a\n' '#\\" '; do
  awk -v mark="$mark" 'BEGIN {
    for (i = 0; i < 1000000; i++) printf "%s", mark
    print "\nMSG=\"$(echo \"- old_1\")\""
  }' > hidden/conf
  code=0
  "$PROGRAM" --write --comments c table hidden > out 2> err || code=$?
  test "$code" = 1
  grep -qF "hidden/conf:$(($(wc -l < hidden/conf))): not migrated, as an old key may be in" err
done

# Each of 2,000 hosts is renamed, and has its own replacement for the same value.
awk 'BEGIN {
  for (i = 0; i < 2000; i++) print "old_" i, "newer_" i, "as directive\nyes on_" i, "in newer_" i
}' > placed_table
mkdir placed
awk 'BEGIN { for (i = 0; i < 1000000; i++) print "old_" i % 2000, "yes old_1; yes" }' > placed/conf
"$PROGRAM" --write placed_table placed > out 2> err
echo 'rewrote 2,000,000 keys in 1 file' | diff - err
awk 'BEGIN { for (i = 0; i < 1000000; i++) print "newer_" i % 2000, "on_" i % 2000, "old_1; yes" }' |
  cmp - placed/conf

# The same in capitals, which count only with --ignore-case. The last OLD_1 is out of its place.
mkdir upper
tr a-z A-Z < placed/conf.bak > upper/conf
"$PROGRAM" placed_table upper > out 2> err
echo 'would rewrite 0 keys in 0 files' | diff - err
"$PROGRAM" --write --ignore-case placed_table upper > out 2> err
echo 'rewrote 2,000,000 keys in 1 file' | diff - err
test "$(tail -n 1 out)" = 'upper/conf:1000000: YES -> on_1999'
sed 's/old_1; yes$/OLD_1; YES/' placed/conf | cmp - upper/conf

# One statement has a directive of 4 MB and a million values. Neither is read again for each value.
mkdir wide
awk 'BEGIN {
  for (i = 0; i < 1000000; i++) printf "long"
  for (i = 0; i < 1000000; i++) printf " yes"
  print "; newer_7 yes"
}' > wide/conf
"$PROGRAM" placed_table wide > out 2> err
echo 'wide/conf:1: yes -> on_7' | diff - out
"$PROGRAM" --ignore-case placed_table wide > out 2> err
echo 'wide/conf:1: yes -> on_7' | diff - out

# A disk image that's larger than memory is skipped like any binary file. It's sparse.
mkdir images
dd if=/dev/null of=images/disk.img bs=1048576 seek=200000 2> err
cp small.old images/vm.conf
"$PROGRAM" --write table images > out 2> err
rm images/disk.img
diff - err <<END
migrate-directives: skipped images/disk.img: it's binary
rewrote 100 keys in 1 file
END
cmp small.new images/vm.conf
