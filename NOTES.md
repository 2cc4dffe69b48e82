# Notes

## Open questions
- **Should a refusal be listed if its trip was mistyped as another trip that has groups?** It's
  listed only on that other trip's sheets, since the ticket asks for a trip that the groups file
  lacks. That reads rule 7's "misspelled" narrowly. The alternative would also put a child's refusal
  for a trip that they've left on the sheets of their other trips.

## Rules that must always hold
1. A child may do only what a guardian said yes to. A missing or unreadable answer is a no.
2. A withdrawn permission stays withdrawn, whatever older copies are merged, in any order and
   however often.
3. Consent dated after the withdrawal restores the permission. Consent on the same day doesn't.
4. A merged file reads back with every answer that went into it, withdrawals included, and with no
   broken record.
5. A supervisor's sheet shows each child in the group, with that child's answers for that trip.
6. Every malformed record is reported with its file and line.
7. A refusal that's on no sheet, with one name misspelled, is listed on each sheet where it could
   overrule a yes.
8. The same records give the same sheets, merged that day or not, in any order.

## Other rules
- A broken record stops the work: nothing is merged or printed until it's mended, since it might be
  anybody's withdrawal. An answer that can't be read is just a no for that child and question.
- A missing answer cancels nothing. Otherwise every outdated copy would cancel the questions that
  its version lacks.
- A child is a name. Guardians aren't told apart, so the latest answer counts, whoever gave it.
- An undated answer blocks consent until its date is written in. One from the future, even a yes,
  blocks it until that date, unless it's mended in every copy.
- A yes that's first merged after its wrong date counts. Only a merge records that a yes was from
  the future, and `check` and `sheets` just report it.
- Dates count as typed, however old, so a trip that reuses a name inherits its consent.
- A plain `no` overrules an earlier yes, just as `withdrawn` does.
- Names match whatever their case, spacing, style of apostrophe, quotation mark or hyphen, and
  invisible or control characters. The Turkish ı and İ count as i. Other accents count, and so does
  a break between two words: `Li Na` isn't `Lina`.
- A name can't have `|`, `=` or a refusal in it, and is blank if none of it can be seen.
- A broken record gets one message, for its first bad field. It's the one about a refusal without
  its `=` only if nothing else is wrong with the field.
- Beside a refusal without its `=`, a letter is one of any alphabet, so `Travel Noël` is a name. The
  spaces, colons and hyphens inside it are only the ASCII ones.
- "The future" begins tomorrow, in the machine's time zone. A merge keeps a yes from the future, and
  adds an `unreadable` on the same day, so that the yes doesn't come into force when that day comes.
  It does the same with a yes to a question that the record's version lacks.
- A question with nothing after its `=` is an unreadable answer with no date. To give no answer,
  leave the question out.
- Answers with no readable date stay apart in a merged file if they were typed differently, and each
  has to be mended.
- An unknown word with a good date merges as just `unreadable` and that date.
- A merged file keeps earlier answers too, after the one that stands. It's sorted by trip and child.
- A line ends in LF or CR LF. Records or groups that have only another kind of line break between
  them, such as a lone CR or a vertical tab, are malformed.
- The files have no comments, since a merge would have to drop them or move them.
- The note on a yes after withdrawals gives the latest yes, and each withdrawal's date once, oldest
  first. It has its question's place among the child's notes, and doesn't change the exit code.
- `sheets` reports each slip that's on no sheet, since its name may be misspelled, and exits with 1.
  That includes the slips of a trip that the groups file doesn't have.
- An unmatched slip is all the records with its two names, so its own later yes takes a refusal off
  the list. Rows are spelled and sorted as in a merged file. The list changes no cell or exit code.
- No sheets are printed if the groups file is empty or malformed, or lists a child twice for a trip.
- `check` reports on standard output, and the other commands on standard error. Line numbers in the
  file after `--into` are those from before the merge.
