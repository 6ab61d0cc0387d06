# Notes

## Rules that must always hold
1. No byte inside a quoted string or a comment is ever changed.
2. With any table that's accepted, running the migrator a second time on its own output changes nothing.
3. A rule rewrites its key wherever that's a whole word in the rule's place, and nowhere else. A rule with no place applies anywhere. The key matches in any case just if `--ignore-case` is given, and the replacement is written as the table spells it.
4. A table is refused if rules that overlap have the same old key, or form a chain or a cycle. So is one that renames a HOST by a rule with no place or `as directive`. With `--ignore-case`, keys and HOSTs that differ only in case are the same here too.
5. A file is written only with `--write`, and only if it has rewrites and isn't refused. A file is refused if:
   - it has an old key, and ends inside a string or a block comment;
   - a key that would be rewritten is in doubt; or
   - without `--long-strings`, an old key, whatever its place, stands on or after a line where a string runs on to the next.
6. A file is replaced only once a backup that the run has read back holds the bytes that were migrated. No backup is ever overwritten or migrated.
7. The report lists each rewrite of each file that's migrated, once and in order, and nothing else. Each has the line of the match in the original file, and the old word as the file spelled it.
8. A run that exits with 0, 1 or 2 names every file that it rewrote, if standard error can be written.
9. A run never migrates a line of its own report.

## Other rules that a user would notice

### The table
- Two old keys may have the same replacement. A key that maps to itself is a cycle. An empty table rewrites nothing.
- A table's lines are checked in order, each for its form, then its keys and then a repeat. Chains and cycles come next, and a renamed HOST last.
- The chain that's shown has its first old key and then each replacement, going from each rule to the first one that overlaps it and renames its replacement. It's called a cycle if it comes back to a key, which with `--ignore-case` may be in another case.
- A table's error spells each key and HOST as the table does, so with `--ignore-case`, `a B` and `b c` give `a -> B -> c`.

### Reading a file
- A word that touches a `/` or follows a `\` is part of a path, and isn't rewritten. The exceptions are `</Section>` and a word beside a C comment. The `ssl` of `ssl://host`, `ssl's`, `ssl\a.pem` and `<ssl>` is a whole word, and is rewritten.
- A single quote that directly follows a word is an apostrophe, as in `O'Brien`, and a quote after a backslash opens no string. `#` starts a comment even in the middle of a word.
- Embedded languages, such as Lua blocks, are read as ordinary configuration. A key between quotes inside a `"""` string is outside any string.
- Lines end at LF. Line endings, a UTF-8 byte-order mark and bytes that aren't UTF-8 are kept.
- In a statement, white space is a space, a tab, LF, CR or a form feed. A comment or a string beside a `{` isn't white space.
- A backslash doesn't escape a `;` or a `{`. The last backslash on a line continues it even if it follows another, and doesn't if a space follows it.
- A directive has to follow its `<` or `</` directly. A statement that begins with a string or a path, such as `"ssl" on` or `ssl/a on`, has no directive and no values.

### Refusing a file
- A refused file is one error. A string that's never closed is reported first, then a key in doubt by its own line, then a string that spans lines, and last the first key that may be in one of README.md's hidden strings.
- For a string that's never closed, the line that's named is where the last string opened, so the stray quote may be earlier.
- A key is in doubt by its own line when it's between two quotes of a kind on that line, or after a comment's mark, and the line's quotes are unclear: one is an apostrophe or is escaped outside any string or comment, or a string runs on to another line or into a letter. So `O'Brien ssl O'Neil` is refused too. The first such line is named. No other line is looked at, so with `--long-strings`, a key in the middle of a long string that stray quotes turn inside out is rewritten.
- A hidden string may turn the later strings inside out, so a key that comes after it may be in doubt too.
- A key stands by itself unless it touches another character that a key may have, or a path or a letter that isn't ASCII follows it. So the `ssl` of `/etc/ssl` counts toward a refusal, though it's never rewritten, and so does a key that's out of its place.

### Finding the files
- A file with a NUL byte is binary. Any other file has to fit in memory, or the run stops there.
- Hidden files, such as .htaccess, are migrated. Any file whose name ends in `.bak` or `.bak.N` counts as a backup. The files in a folder with such a name are migrated.
- A file that's empty when the tree is listed is skipped with no note. A file that ends like a report, and whose time is in the future, is taken for the run's own output.
- A link's target is migrated only if it's in the tree under its own name. TREE itself may be a link.

### Writing a file
- A rewritten file keeps its permissions and group, and under root its owner, but loses any setuid, setgid or sticky bit. Hard links to it keep the old text, unless they're in the tree too.
- A backup has the original's modification time, belongs to whoever ran the command, and may have a narrower mode. So restore one by copying it over the file.
- A new backup gets the first free number, so once some have been deleted, the highest may not be the newest.
- If the latest backup already equals the file, as after an interrupted run, no new one is made. One that can't be read doesn't count, so the file gets a new one.
- Each file is replaced whole or not at all, but an interrupted run may leave some files migrated and others not. Running it again finishes the job.
- A file's rewrites are printed once it has been replaced. If the run is killed or its pipe is closed just then, only its backup shows them.
- If the disk fails just after a file's rename, the file counts as an error, and is also named as `rewritten, but its rewrites couldn't all be listed`. If it can't be read back either, only the error names it.
- A file that's left alone because someone has edited it during the run may still get a backup. A dry run counts such an edit as an error too, if it comes before the file's turn.
- Runs with `--write` on the same tree take turns.
