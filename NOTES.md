# Notes

## Rules that must always hold
1. A child may do only what a guardian said yes to. A missing or unreadable answer is a no.
2. A withdrawn permission stays withdrawn, whatever older copies are merged, in any order and
   however often. Consent from a later day restores it, and consent on the same day doesn't.
3. A dated answer counts the same, whichever spaces, tabs or no-break spaces come before its date.
4. Whatever the corrections, a `no` or `withdrawn` with a readable date counts on that date, for the
   names that it was typed under and all joined to them. Nor does any redate turn an answer that
   mentions a refusal into consent.
5. A merged file reads back with every answer, correction and undo that went into it, withdrawals
   included. So a merged correction holds until it's undone, and an undo for good, whatever copies
   are merged later. The file has no broken record, unless it's read on a day before a redate's new
   date.
6. The same records give the same sheets, merged that day or not, in any order.
7. Every group gets its sheet, once, or with `--trip` just those of the named trips do. It shows
   each child in the group, with that child's answers for that trip and those of all the slips
   joined to it, as redated.
8. A refusal that's on no sheet, with one name misspelled, is listed on each sheet where it could
   overrule a yes. A trip that's mistyped as another that has groups is taken for that trip.
9. No file that's named on the command line is silently ignored, and every malformed record is
   reported with its file and line, except an answer that a redate covers.

## Other rules
These are the ones that neither SPEC.md nor README.md gives.

### Lines and names
- A line ends in LF or CR LF. Records or groups that have only another kind of line break between
  them, such as a lone CR or a vertical tab, are malformed.
- The files have no comments, since a merge would have to drop them or move them.
- A version, `same`, `redate` and `undo` are written in lower case.
- Names match whatever their invisible or control characters. The Turkish ı and İ count as i. Other
  accents count, and so does a break between two words: `Li Na` isn't `Lina`. Several hyphens or
  quotation marks in a row count as one even with spaces between them.
- A name can't have `|` or `=` in it, and is blank if none of it can be seen.
- Beside a refusal without its `=`, or one that an answer mentions, a letter is one of any alphabet.
  So `Travel Noël` is a name, and `yes Noël` mentions no refusal.

### Answers
- A question with nothing after its `=` is an unreadable answer with no date. To give no answer,
  leave the question out.
- "The future" begins tomorrow. A merge keeps a yes from the future, and adds an `unreadable` on the
  same day, so that the yes doesn't come into force when that day comes. It does the same with a yes
  to a question that the record's version lacks. `check` and `sheets` record nothing.

### Reports
- `check` reports on standard output, and the other commands on standard error. Line numbers in the
  file after `--into` are those from before the merge.
- A broken record gets one message, for its first bad field. It's the one about a refusal without
  its `=` only if nothing else is wrong with the field.

### The merged file
- It's sorted by trip and child, and keeps a question's earlier answers after the one that stands.
- Answers with no readable date stay apart if they were typed differently, and each has to be mended.
- The joins come first among the corrections, then the redates, and then the undos in that order.
  Each is spelled as one of its copies was, by the same preference as a slip's names, and quotes its
  answer as a merge writes it.

### Corrections
- A `same` that names one slip twice is accepted, and does nothing.
- Two joined names that are both in groups stop the sheets even if neither has a slip, and even if
  they're one child on two trips. `check` and `merge` don't read the groups, so they accept the
  join.
- A yes with no readable date is one whose first word is `yes`, up to a plain space. So
  `yes, 5 Oct` is redated to `unreadable`, and so is `yes 5 Oct` with a tab after its `yes`. So is
  `unreadable (yes 2026-09-01)`, which no merge writes for a yes.
- In an answer that mentions a refusal, the digit that a redate needs is one of 0 to 9, anywhere
  after the `=`.
- An undo of a redate has to give the same new date, and leaves the answer's other redates alone.

### Sheets
- No sheets are printed if the groups file is empty, or lists a child twice for a trip.
- Each `--trip` name that's refused is given as it was typed, once for each spelling. The names are
  checked once the groups file is accepted, and before the joins.
- The note on a yes after withdrawals gives the latest yes. It has its question's place among the
  child's notes, and doesn't change the exit code.
- An unmatched slip is all the records with its two names, so its own later yes takes a refusal off
  the list, and that of a slip joined to it doesn't. Rows are spelled and sorted as in a merged
  file, where a redate that counts is taken for a record. The list doesn't change the exit code.
