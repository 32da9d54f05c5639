# Notes

## Open questions about the spec
- **Should a doubtful line be warned of in every encoding that it's valid in?** For now only in the one
  that it's given. So a wrong guess can hide a warning: `// ｱ濬` in Shift_JIS, between lines of
  EUC-JP, passes for EUC-JP and exits with 0. But UTF-8 before a real `\n` is often valid Shift_JIS
  too, so warning of them all would raise many false alarms.
- **Should ISO-2022-JP be recognized?** It switches by escape sequences and has only 7-bit bytes, so
  byte ranges can't describe it. For now its lines count as plain ASCII, and get no warnings, though
  some of its characters have a 5C, as ボ does.
- **What should become of a line that's valid in none of the encodings?** For now it gets no
  encoding: it's in a stretch called "unknown", and has a warning of its own. It gets no backslash
  warnings, since nobody can say where its characters begin.
- **Which stretch owns the ASCII lines between two stretches?** For now the earlier one, even if
  that's "unknown". Those at the top of a file belong to the first stretch.
- **Does a lone CR end a line?** For now it does, as in files from an old Mac, and in a ranges file
  too. Tools that count only LF give other line numbers for such a file, and the same byte offsets.
- **Should a file's name be printed as its own bytes?** For now a name that isn't UTF-8, such as one
  in Shift_JIS, is escaped. That's safe for a terminal and tells files apart, but an editor can't jump
  to it.
- **Is the limit `may read args` in package.stet worth its cost?** With 50,000 files it takes about a
  fifth of the time and a third of the memory. It also denies a file in the folder of encodings that's
  a link to somewhere else. It's kept, since without it the program could read any file.

## Rules that must always hold
1. A line is never assigned an encoding in which it's invalid.
2. A line is valid in an encoding exactly when a plain decoder reads it to its end.
3. A line that's valid in some encoding is always given one.
4. Lines of plain ASCII never cause a change of encoding.
5. The reported stretches cover the file exactly once.
6. Every backslash that's really part of a character, in its line's encoding, gets a warning, and no
   real backslash does.

## Other rules
- Bytes 00 to 7F stand for themselves in every encoding, unless they follow a first byte.
- If two encodings fit equally well, the one whose name sorts first is chosen. If changing encoding
  and staying fit equally well, a line takes the encoding of the line after it.
- Neither ASCII lines nor unknown lines separate neighbors, however many there are.
- Each file is surveyed by itself, and afresh each time that it's named. If it can't be read to its
  end, it gets an error and no report.
- A large file that changes between its parts is read again from its start. A write goes unnoticed if
  it keeps the file's size and time, or comes while the file is being read in one piece.
- Reports and errors come in the order of the command line, though a file may be read before the
  reports ahead of it are printed. Standard input and pipes are only read in their turn.
- A false backslash "may join the next line" if the rest of its line is only what GCC skips there:
  spaces, tabs, vertical tabs, form feeds and NULs.
- A byte-order mark in a surveyed file is a character like any other.
