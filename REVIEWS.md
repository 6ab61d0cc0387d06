# Reviews

## 2027-01-07, at f8f8dd0

Found two bugs. The table is `ssl tls` unless another is given.

### Bug 1: a key in a string that spans lines is rewritten, if the opening quote follows a word, a `$` or a `.`

Run `--write table t`, where `t/a` is this shell setting:

    BANNER=$'Welcome.
    Turn ssl off in your client'

- **Right:** the file is left alone. SPEC.md says that no byte inside a quoted string is ever changed. The program does refuse this string if it's on one line, and also if it's on two without the `$`. NOTES.md calls such a quote an apostrophe, but warns of a rewrite inside a long string only with `--long-strings`.
- **Seen:** `t/a:2: ssl -> tls`, no warning, and exit code 0. The banner now says `Turn tls off`.

It's the same with these, in Python and in PHP:

    banner = f'''Welcome.
    Turn ssl off
    before Monday.'''

    $motd = $host.' is moving.
    Turn ssl off
    before Monday.';

### Bug 2: the run migrates its own report, and loses the rest of it, if `tee` saves it over an earlier one

`t/a` and `t/z` hold `ssl on`, and `t/b1` to `t/b100` hold `port 1`. Do a dry run, and then the real one:

    migrate-directives table t | tee t/report
    migrate-directives --write table t | tee t/report

- **Right:** `t/report` has `t/a:1: ssl -> tls` and `t/z:1: ssl -> tls`, and two files are rewritten. README.md says that the file that this run's output goes to is skipped. NOTES.md promises that for `tee` only if the file is new, but what's migrated here is this run's output, and not the earlier report.
- **Seen,** in 37 of 100 tries: `rewrote 3 keys in 3 files`, with exit code 0. All that `t/report` has is `t/a:1: tls -> tls`. `t/z` was rewritten, but is in neither the report nor `t/report.bak`. The other 63 were right.
- Without the `b` files, all of 200 tries went wrong. One was as above, and 199 left a stray `t/report.bak` and exited with 1, saying `t/report: it has changed since it was read`.

### For the owner to decide

Each of these follows README.md or NOTES.md, but could hurt. I tried them all, and the exit code is 0 unless it's given. Those that you've already settled, such as here-documents and skipped files, are left out.

1. **Should a stray quote on one line refuse the file?** In `RewriteCond %{QUERY_STRING} (<|") [NC]  # block " on ssl hosts`, the comment's `ssl` is rewritten. In `RewriteRule (<|') ssl (<|')`, the key is missed.
2. **Should `>`, `}` and every `{` end a statement?** `Old New as directive` turns `<Old></Old>` into `<New></Old>`, which no longer parses, and misses `a { b } Old on`. `spdy http2 in listen` misses `server{listen 443 spdy;}`, and a `spdy;` that's wrapped to the next line, as nginx allows.
3. **Should a comment's mark count inside a URL or a path?** The key is missed in `return 302 http://a/#top; ssl on;`. With `--comments c`, it's also missed in `proxy_pass http://a ssl;`, and between `conf.d/*.conf` and a later `a/*/b`.
4. **Should a saved report be left alone?** One that an earlier run left in the tree is migrated to `t/a:1: tls -> tls`. One that `tee -a` adds to goes wrong as in bug 2, mostly with exit code 1.
5. **Should a repository under another name be skipped?** A bare `conf.git`, `.bzr`, `.jj` and `CVS` are all migrated. With the table `bare naked`, git's own `conf.git/config` is listed for a rewrite.
6. **Should a CR alone end a line?** In a file with such line ends, every key after the first `#` is missed. A table with them that begins with a comment has no rules.

### What else I tried, and found right

- **Tables and case:** 3,000 random tables with places, each on a random file, and about half with `--ignore-case`. Which tables were accepted (2,103), the reports, the files and the backups all matched a separate model.
- **Names:** ones that aren't UTF-8, have a newline or are too long for a backup, a tree 2,500 folders deep, and some 30 spellings of TREE. A table that's piped in, linked to or inside the tree.
- **Writing:** hard links, owners, modes and ACLs, a backup's name taken by a link, a folder or a pipe, locked files, a limit on file size, and full or closed output. Thirty kills and then a rerun. Two runs at once, on a tree and a folder inside it, lost nothing and reported their clashes as errors.
- **Size:** two million keys on one line, and a table of 300,000 rules, took under a second each. `--write` on 20,000 files took 23 s, and grows in step with their number.
