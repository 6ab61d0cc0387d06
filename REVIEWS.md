# Reviews

## 2027-01-07, at f8f8dd0

Found two bugs. The table is `ssl tls` unless another is given.

### Bug 1: a key in a string that spans lines is rewritten, if the opening quote follows a word, a `$` or a `.`

Run `--write table t`, where `t/a` is this shell setting:

    BANNER=$'Welcome.
    Turn ssl off in your client'

- **Right:** the file is left alone. SPEC.md says that no byte inside a quoted string is ever changed. The program does refuse this string if it's on one line, and also if it's on two without the `$`. NOTES.md calls such a quote an apostrophe, but warns of a rewrite inside a long string only with `--long-strings`.
- **Seen:** `t/a:2: ssl -> tls`, no warning, and exit code 0. The banner now says `Turn tls off`.

It's the same with these, in Python and in PHP:

    banner = f'''Welcome.
    Turn ssl off
    before Monday.'''

    $motd = $host.' is moving.
    Turn ssl off
    before Monday.';

### Bug 2: the run migrates its own report, and loses the rest of it, if `tee` saves it over an earlier one

`t/a` and `t/z` hold `ssl on`, and `t/b1` to `t/b100` hold `port 1`. Do a dry run, and then the real one:

    migrate-directives table t | tee t/report
    migrate-directives --write table t | tee t/report

- **Right:** `t/report` has `t/a:1: ssl -> tls` and `t/z:1: ssl -> tls`, and two files are rewritten. README.md says that the file that this run's output goes to is skipped. NOTES.md promises that for `tee` only if the file is new, but what's migrated here is this run's output, and not the earlier report.
- **Seen,** in 37 of 100 tries: `rewrote 3 keys in 3 files`, with exit code 0. All that `t/report` has is `t/a:1: tls -> tls`. `t/z` was rewritten, but is in neither the report nor `t/report.bak`. The other 63 were right.
- Without the `b` files, all of 200 tries went wrong. One was as above, and 199 left a stray `t/report.bak` and exited with 1, saying `t/report: it has changed since it was read`.

### For the owner to decide

Each of these follows README.md or NOTES.md, but could hurt. I tried them all, and the exit code is 0 unless it's given. Those that you've already settled, such as here-documents and skipped files, are left out.

1. **Should a stray quote on one line refuse the file?** In `RewriteCond %{QUERY_STRING} (<|") [NC]  # block " on ssl hosts`, the comment's `ssl` is rewritten. In `RewriteRule (<|') ssl (<|')`, the key is missed.
2. **Should `>`, `}` and every `{` end a statement?** `Old New as directive` turns `<Old></Old>` into `<New></Old>`, which no longer parses, and misses `a { b } Old on`. `spdy http2 in listen` misses `server{listen 443 spdy;}`, and a `spdy;` that's wrapped to the next line, as nginx allows.
3. **Should a comment's mark count inside a URL or a path?** The key is missed in `return 302 http://a/#top; ssl on;`. With `--comments c`, it's also missed in `proxy_pass http://a ssl;`, and between `conf.d/*.conf` and a later `a/*/b`.
4. **Should a saved report be left alone?** One that an earlier run left in the tree is migrated to `t/a:1: tls -> tls`. One that `tee -a` adds to goes wrong as in bug 2, mostly with exit code 1.
5. **Should a repository under another name be skipped?** A bare `conf.git`, `.bzr`, `.jj` and `CVS` are all migrated. With the table `bare naked`, git's own `conf.git/config` is listed for a rewrite.
6. **Should a CR alone end a line?** In a file with such line ends, every key after the first `#` is missed. A table with them that begins with a comment has no rules.

### What else I tried, and found right

- **Tables and case:** 3,000 random tables with places, each on a random file, and about half with `--ignore-case`. Which tables were accepted (2,103), the reports, the files and the backups all matched a separate model.
- **Names:** ones that aren't UTF-8, have a newline or are too long for a backup, a tree 2,500 folders deep, and some 30 spellings of TREE. A table that's piped in, linked to or inside the tree.
- **Writing:** hard links, owners, modes and ACLs, a backup's name taken by a link, a folder or a pipe, locked files, a limit on file size, and full or closed output. Thirty kills and then a rerun. Two runs at once, on a tree and a folder inside it, lost nothing and reported their clashes as errors.
- **Size:** two million keys on one line, and a table of 300,000 rules, took under a second each. `--write` on 20,000 files took 23 s, and grows in step with their number.

## 2027-01-07, a second review, at f83430a

Found four more bugs. The code hasn't changed since the review above. The table is `ssl tls` unless another is given.

### Bug 3: a key in a string is rewritten, if that string is nested in another

Run `--write table t`, where `t/a` is this shell setting:

    MSG="$(printf "%s: ssl is off" "$HOST")"

- **Right:** the file is left alone. The key is inside both strings, and SPEC.md says that no byte inside a quoted string is ever changed. The program does refuse the file if the inner string starts with an ASCII letter, as in `"the ssl is off"`. README.md admits that a server may read a file differently, but warns only of apostrophes and stray quotes, and this line has neither.
- **Seen:** `t/a:1: ssl -> tls`, no warning, and exit code 0. In `sh`, `$MSG` now says `tls is off`.

It's the same in Terraform, with `args = "${join(" ", ["--with ssl", var.x])}"`.

### Bug 4: a key in a string or a block comment is rewritten, if it opens on a line that has an earlier `#`

Run `--write table t`, where `t/a` is:

    [ $# -eq 0 ] && echo "Usage:
    turn ssl off
    first"
    echo "# done"

- **Right:** the file is refused, as it is with `$n` in place of `$#`. The key is in a string that spans lines. NOTES.md says that `#` starts a comment even in a word, but not that this can get a string on later lines rewritten.
- **Seen:** `t/a:2: ssl -> tls`, no warning, and exit code 0. The script now prints `turn tls off`.

With `--comments c`, the comment in this file is rewritten too. So it is if the first line is `url http://a; /* was:`.

    #include "a.conf" /* was:
    ssl on;
    */

### Bug 5: a run that waits its turn migrates its own report, and loses the rest of it, even if `tee` saves it in a new file

`t/a` and `t/z` hold `ssl on`, `t/b1` to `t/b20000` hold `old 1`, and the table `other` is `old new`. There's no `t/report`. The first run has to take over 10 s, and took about 20.

    migrate-directives --write other t > /dev/null &
    sleep 0.3
    migrate-directives --write table t 2>&1 | tee t/report

- **Right:** `t/report` lists `t/a` and `t/z`, and two files are rewritten. NOTES.md says that runs take turns, and that output saved by `tee` into a new file isn't migrated. Bug 2 needs an old file, which NOTES.md leaves out.
- **Seen,** in 3 of 3 tries: `rewrote 3 keys in 3 files`, with exit code 0. All that `t/report` has is `waiting for the lock on t: …` and `t/a:1: tls -> tls`. `t/z` was rewritten, but is in neither the report nor `t/report.bak`.
- It's the same with 100 `b` files, and `flock t sleep 11 &` in place of the first run.

### Bug 6: a file isn't migrated if its last backup is someone else's, is private, and has the same size

`t/a` is yours and holds `ssl on`. `t/a.bak` is another user's, has mode 600, and has 7 bytes too. That's what is left once a private file has been migrated under `sudo` and then restored. Run `--write table t`, without the right to read others' files.

- **Right:** `t/a` is rewritten, with the backup `t/a.bak.1`, as README.md says for a name that's taken. That's what happens if `t/a.bak` has 8 bytes.
- **Seen:** `t/a.bak: access is denied`, and exit code 1, on every run. Nothing is lost, but `t/a` keeps its old key.

### For the owner to decide

These go on from the six above. I tried them all, and the exit code is 0.

7. **Should a file that another program has open for writing be left alone?** What that program writes after the replacement is lost, however much later it comes. With `(echo 'ssl on'; sleep 1; echo 'port 443') > t/a &` and a run during the sleep, `port 443` is in neither `t/a` nor its backup. A live log with `[ssl:warn]` in it is rewritten, and loses its later lines too. `sed -i` does the same, but NOTES.md warns only of an edit in the instant before the replacement.
8. **Should certificates and private keys be skipped?** With `--ignore-case`, `private hidden` rewrites the `PRIVATE` of `-----BEGIN PRIVATE KEY-----`. A short key can also match in the base64, between `+` signs or a line's ends: `rc return_code` does in Debian's bundle of certificates.
9. **Should more kinds of string and comment be recognized, or warned of?** The key is rewritten in `"""Pass "-o ssl" first"""`, which NOTES.md allows, and between backticks or curly quotes. So it is in a YAML `|` block, and on the line after a comment that ends with a backslash, which Apache takes as more of that comment.
10. **Should the operator's own copies be left alone?** `a.orig`, `a~`, `a.bak-2026`, `a.rpmsave` and the files in `conf.d.bak/` are all migrated, and so is a second table in the tree.
11. **Should a no-break space or a later byte-order mark hide a key?** A key that touches either is missed with no note, as in a line pasted from a web page, or in two files joined by `cat`.

### What else I tried, and found right

- **Permissions,** as root with every capability dropped: read-only and unreadable files and folders, a sticky folder, a colleague's file and a group that can't be kept. Each was migrated, or was an error that left the file as it was. As root, extended attributes were kept, and neither a setuid file nor a folder's default ACL gave a backup more rights.
- **Changes during a run:** a file swapped for a link, a pipe or a folder, or cut short or removed. A folder swapped for a link out of the tree, the tree moved or replaced, and the table edited. Nothing outside the tree was written, and nothing hung.
- **The process:** signals, a slow or non-blocking pipe, full standard error, few file descriptors and misspelled options.
- **Text:** Windows paths that end in a backslash, and Shift JIS strings, are refused. So are tables in UTF-16, Latin-1 or CSV.
- **Size:** a dry run on 4.4 GB gave the right line, 4,400,000,001, in 54 s and 8.6 GB of memory. `--write` on 500 MB took 9 s and 2 GB. 100,000 rules with one key or one HOST, and a chain of 200,000, took under a second each. The one slow case was far-fetched: 8 s for 2 MB of `a`, with the keys `a` and 2,000 `a`s and a `c`.
