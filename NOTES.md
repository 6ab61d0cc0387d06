# Notes

## Open questions about the spec
None.

## Rules that must always hold
1. No byte inside a quoted string or a comment is ever changed.
2. With any table that's accepted, running the migrator a second time on its own output changes nothing.
3. Every reported line number is the line of the match in the original file.
4. A file with no rewrites is never written, and without `--write` no file is.
5. A file is replaced only once a backup that the run has read back holds the bytes that were migrated.
6. A table is refused if rules that overlap have the same old key, or form a chain or a cycle. So is one that renames a HOST by a rule with no place or `as directive`. With `--ignore-case`, keys and HOSTs that differ only in case are the same here too.
7. No backup is ever overwritten or migrated.
8. The report lists each rewrite of each file that's migrated, once and in order, and nothing else.
9. A file that ends inside a string or a block comment is never rewritten, nor is one in which a key that would be rewritten is in doubt.
10. Without `--long-strings`, a file is refused whenever an old key, whatever its place, stands on or after a line where a string runs on to the next.
11. A refused file is never written.
12. A run that exits with 0, 1 or 2 names every file that it rewrote, if standard error can be written.
13. A rule with a place rewrites its key everywhere in that place, and nowhere else. A rule with no place rewrites it wherever it's a whole word.
14. With `--ignore-case`, a key that would be rewritten as the table spells it is rewritten in any other case too. Without it, case matters everywhere.
15. The report spells each old word as the file did, and a replacement is written as the table spells it.
16. A run never migrates a line of its own report.

## Other rules that a user would notice
- If a file ends inside a string or a block comment, and has an old key standing by itself anywhere, even out of its place, it's left alone and counts as an error. The line that's named is where the last string opened, so the stray quote may be earlier.
- A file is also left alone, and counts as an error, if a key that would be rewritten is in doubt. That's when the key is between two quotes of a kind on its line, or after a comment's mark, and the line's quotes are unclear: one is an apostrophe or is escaped outside any string or comment, or a string runs on to another line or into a letter. So `O'Brien ssl O'Neil` is refused too. The first such line is named. This rule looks only at the key's own line, so with `--long-strings`, a key in the middle of a long string that stray quotes turn inside out is rewritten.
- A hidden string may turn the later strings inside out, so a key that comes after it may be in doubt too.
- A refused file is one error. A string that's never closed is reported first, then a key in doubt by its own line, then a string that spans lines, and last the first key that may be in one of README.md's hidden strings.
- A key stands by itself unless it touches another character that a key may have, or a path or a letter that isn't ASCII follows it. So the `ssl` of `/etc/ssl` counts toward a refusal, though it's never rewritten.
- A single quote that directly follows a word is an apostrophe, as in `O'Brien`, and a quote after a backslash opens no string. `#` starts a comment even in the middle of a word.
- Embedded languages, such as Lua blocks, are read as ordinary configuration. A key between quotes inside a `"""` string is outside any string.
- The `ssl` of `ssl://host`, `ssl's`, `ssl\a.pem` and `<ssl>` is a whole word, and is rewritten.
- A word that touches a `/` or follows a `\` is part of a path, and isn't rewritten. The exceptions are `</Section>` and a word beside a C comment.
- Lines end at LF. Line endings, a UTF-8 byte-order mark and bytes that aren't UTF-8 are kept. A file with a NUL byte is binary, and that includes UTF-16. Any other file has to fit in memory, or the run stops there.
- Two old keys may have the same replacement. A key that maps to itself is a cycle. An empty table rewrites nothing.
- A table's lines are checked in order, each for its form, then its keys and then a repeat. Chains and cycles come next, and a renamed HOST last.
- The chain that's shown goes from each rule to the first one that overlaps it and renames its replacement. It's called a cycle if it comes back to a key, which with `--ignore-case` may be in another case.
- A table's error spells each key and HOST as the table does. A chain has its first old key and then each replacement, so with `--ignore-case`, `a B` and `b c` give `a -> B -> c`.
- In a statement, white space is a space, a tab, LF, CR or a form feed. A comment or a string beside a `{` isn't white space.
- A backslash doesn't escape a `;` or a `{`. The last backslash on a line continues it even if it follows another, and doesn't if a space follows it.
- A directive has to follow its `<` or `</` directly. A statement that begins with a string or a path, such as `"ssl" on` or `ssl/a on`, has no directive and no values.
- Hidden files, such as .htaccess, are migrated. Any file whose name ends in `.bak` or `.bak.N` counts as a backup. The files in a folder with such a name are migrated.
- The run's own output is skipped with no note, and so is a file that's empty when the tree is listed. A file that ends like a report, and whose time is in the future, is taken for the run's own output.
- A link's target is migrated only if it's in the tree under its own name. TREE itself may be a link.
- A rewritten file keeps its permissions and group, and under root its owner, but loses any setuid, setgid or sticky bit. Hard links to it keep the old text, unless they're in the tree too.
- A backup has the original's modification time, belongs to whoever ran the command, and may have a narrower mode. So restore one by copying it over the file.
- A new backup gets the first free number, so once some have been deleted, the highest may not be the newest.
- If the latest backup already equals the file, as after an interrupted run, no new one is made. One that can't be read doesn't count, so the file gets a new one.
- Each file is replaced whole or not at all, but an interrupted run may leave some files migrated and others not. Running it again finishes the job.
- With `--write`, a file's rewrites are printed once it has been replaced. If the run is killed or its pipe is closed just then, only its backup shows them.
- If the disk fails just after a file's rename, the file counts as an error, and is also named as `rewritten, but its rewrites couldn't all be listed`. If it can't be read back either, only the error names it.
- A file with rewrites that someone edits once the tree has been listed is left alone and counts as an error, unless the edit comes in the instant before it's replaced. It may still get a backup. A dry run counts it too, if the edit comes before its turn.
- Runs with `--write` on the same tree take turns.
