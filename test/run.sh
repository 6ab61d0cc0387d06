#!/bin/sh
# Tests the built program, $PROGRAM, on real files. It runs in an empty folder.
set -eu

# Runs the program, saves what it prints in the files out and err, and checks its exit code.
expect_exit() {
  expected_code=$1
  shift
  code=0
  "$PROGRAM" "$@" > out 2> err || code=$?
  if [ "$code" != "$expected_code" ]; then
    echo "$*: expected exit code $expected_code, but got $code: $(cat err)"
    exit 1
  fi
}

printf 'ssl tls\n' > table
mkdir -p etc/available etc/enabled outside
printf '# ssl\nssl on;\n' > etc/available/site
printf 'ssl on;\n' > outside/other
ln -s ../available/site etc/enabled/site
ln -s ../outside etc/outside
mkfifo etc/pipe

printf 'a b\nb a\n' > cycle
expect_exit 2 cycle etc
grep -qF 'a -> b -> a' err

# Links aren't followed, and a pipe isn't opened.
expect_exit 0 table etc
echo 'etc/available/site:2: ssl -> tls' | diff - out
diff - err <<END
migrate-directives: skipped etc/enabled/site: it's a symbolic link
migrate-directives: skipped etc/outside: it's a symbolic link
migrate-directives: skipped etc/pipe: it's not a regular file
would rewrite 1 key in 1 file
END

# A file keeps its mode, and its backup is no easier to read and has its modification time.
chmod 600 etc/available/site
touch -t 202001020304 etc/available/site long_ago
expect_exit 0 --write table etc
printf '# ssl\ntls on;\n' | diff - etc/enabled/site
printf '# ssl\nssl on;\n' | diff - etc/available/site.bak
printf 'ssl on;\n' | diff - outside/other
test -L etc/enabled/site
test "$(ls -l etc/available | grep -c '^-rw-------')" = 2
test ! etc/available/site.bak -nt long_ago
test ! etc/available/site.bak -ot long_ago

# A link that's planted at a backup's name isn't written through.
printf 'ssl on;\n' > etc/planted
ln -s ../outside/new etc/planted.bak
expect_exit 0 --write table etc
printf 'ssl on;\n' | diff - etc/planted.bak.1
test ! -e outside/new

# A name that isn't UTF-8 still leads to its own file and its own backup.
mkdir latin
name=latin/$(printf 'caf\351')
if printf 'ssl on;\n' 2> err > "$name"; then  # Some file systems refuse such a name.
  expect_exit 0 --write table latin
  printf 'latin/caf\357\277\275:1: ssl -> tls\n' | diff - out
  printf 'tls on;\n' | diff - "$name"
  printf 'ssl on;\n' | diff - "$name.bak"
fi

# A file that's replaced is named even if its list is lost, and the run stops there.
if [ -w /dev/full ]; then
  mkdir full
  printf 'ssl on\n' | tee full/a > full/b
  code=0
  "$PROGRAM" --write table full > /dev/full 2> err || code=$?
  test "$code" = 2
  diff - err <<END
migrate-directives: full/a: rewritten, but its rewrites couldn't all be listed
migrate-directives: standard output: the disk is full
END
  printf 'tls on\n' | diff - full/a
  printf 'ssl on\n' | diff - full/b
fi
