# Notes

## Open questions about the spec
- **Which configuration language?** The spec names none. Comments run from `#` to the end of the line, as in nginx and Apache, and `--comments` adds those of C or of INI files. Strings are in double or single quotes, and have backslash escapes.
- **Is an old key rewritten where it's used as a value?** The spec exempts only strings and comments, so yes: a whole word is rewritten wherever it stands on its line. Part of a longer word or of a path isn't a key.
- **What if a backup is already there?** It may be the only copy of an earlier version, so it's kept, and the new backup gets a number.

## Rules that must always hold
1. No byte inside a quoted string or a comment is ever changed.
2. Running the migrator a second time on its own output changes nothing.
3. Every reported line number is the line of the match in the original file.
4. A file with no rewrites is never written, and without `--write` no file is.
5. The backup of a rewritten file always exists before the original is replaced.
6. A table whose replacements form a chain or a cycle is refused.
7. No backup is ever overwritten or migrated.
