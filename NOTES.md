# Notes

## Open questions about the spec
None.

## Rules that must always hold
1. A line is never assigned an encoding in which it's invalid.
2. A line is valid in an encoding exactly when a plain decoder reads it to its end.
3. A line that's valid in some encoding is always given one.
4. Lines of plain ASCII never cause a change of encoding.
5. The reported stretches cover the file exactly once.
6. Every backslash that's really part of a character, in its line's encoding, gets a warning, and no
   real backslash does. That's in a survey: a conversion has warnings of its own.
7. A conversion is valid UTF-8, with one character for each of the input's, in order. No real
   backslash or line end is made or lost, except what `--unescape` drops.
8. A file is converted whole or not at all, and no existing file is ever changed.
9. A non-ASCII line outside the ranges of `--assume` gets the encoding that it gets without the option.
10. With the same assumptions, the survey and the conversion give each line the same encoding.
11. If a whole file is valid in the encoding named UTF-8, each non-ASCII line gets that, unless it
    takes an assumed one. So without `--assume`, and with the supplied encodings, a file that's all
    valid UTF-8 is converted to the very same bytes.
12. In any other file, an unassumed line that's valid in UTF-8 but is converted as something else gets
    a warning.
13. A regular file's copy has just that file's nine read, write and execute bits, and nobody else can
    read a private file's draft.

## Other rules
- Bytes 00 to 7F stand for themselves in every encoding, unless they follow a first byte.
- A line ends at LF, CR LF or a lone CR, in a ranges file or a map too.
- A doubtful line is only warned of in the encoding that it's given.
- A line that's valid in no encoding gets no backslash warnings, since nobody can say where its
  characters begin.
- The ASCII lines between two stretches belong to the earlier one, even if that's "unknown". Those at
  the top of a file belong to the first stretch.
- Only what the command line names is read, so a link that leads out of the folder of encodings is
  denied. So is one that leads out of `-o`'s FOLDER, on the way to a copy or to an input that's named as
  being in there. Each gets a one-line error, even if it comes back in. Other links are followed.
- If two encodings fit equally well, the one whose name sorts first is chosen. If changing encoding
  and staying fit equally well, a line takes the encoding of the line after it.
- Neither ASCII lines nor unknown lines separate neighbors, however many there are.
- Each file is surveyed by itself, and afresh each time that it's named. If it can't be read to its
  end, it gets an error and no report.
- A large file that changes between its parts is read again from its start. A write goes unnoticed if
  it keeps the file's size and time, or comes while the file is being read in one piece.
- Reports and errors come in the order of the command line, though a file may be read before the
  reports ahead of it are printed. Standard input and pipes are only read in their turn.
- A false backslash "may join the next line" if the rest of its line is only what GCC skips there:
  spaces, tabs, vertical tabs, form feeds and NULs.
- A byte-order mark in a surveyed file is a character like any other.

### Converting
- Every encoding's map is read and checked, even if no line needs it. A map with no encoding of its
  name is ignored.
- A code point may have any number of digits, and several characters may have the same one.
- If UTF-8 has a map, even an empty one, only what's in that map is converted. If it has none, a
  character of its ranges is unmapped unless it's exactly one well-formed UTF-8 character.
- A line gets one "alone" warning at most, so UTF-8 takes the place of any other encoding that it looks
  like. In a file that isn't all UTF-8, a line that's converted as UTF-8 can still look like another.
- Whether a line was cut short is judged by the other encoding's ranges, and not by its map. If both
  neighbors qualify, the earlier is named. A neighbor counts even if its encoding was assumed.
- A line's "alone" warning comes first, then its "cut short" one, and then the others by column.
- A private-use character is warned of even on an assumed line, and in UTF-8 if that has a map.
- Files are converted one at a time, in the order of the command line.
- With `-o`, a FILE that's refused for its name, or because its copy exists, gets that one error and
  isn't read. Anything with the copy's name counts, even a broken link or a copy from the same run.
- Folders are only made for a file that has been converted.
- A copy has the owner, the group and the time of any new file. A pipe's copy and the folders that are
  made have the usual mode too. If FILE is a link, its copy has the mode of the file that it leads to.
- If the disk can't give a copy its file's mode, as FAT often can't, the file gets an error and no copy.
- A file's warnings come after it has been written. If it can't be written, it gets an error instead.

### Assuming
- Rules 1 and 4 outrank an assumption. A line that's invalid in its assumed encoding is treated as if
  no range had it, even if an earlier range names an encoding that fits. An ASCII line stays in the
  stretch that it follows, so a file of plain ASCII is still labeled `ASCII`.
- The notes on lines that kept their guess come before the file's report, errors or warnings.
- A line number is only digits. It may have leading zeros, and be of any size.
- NAME is spelled as its files are, and not with a report's escapes.
