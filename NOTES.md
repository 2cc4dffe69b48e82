# Notes

## Open questions
- **What does a malformed record mean, when it might be anybody's withdrawal?** An answer that
  can't be read is a no for that child and question, and the work goes on. But a line whose version,
  child, trip or questions can't be made out is *broken*, and nothing is merged or printed until
  it's mended. Skipping it could leave a withdrawn permission standing.
- **When was a refusal given, if its date can't be read?** Nobody knows, so no consent counts as
  later than it. It stands until someone writes its date in.
- **Does a missing answer cancel a yes in another record?** No. It gives no consent, but it isn't a
  withdrawal, or else every outdated copy would cancel the questions that its version lacks.
- **What if a yes with a wrong, future date isn't merged until that date has come?** Nothing then
  tells it from fresh consent, so it counts, even against an earlier-dated withdrawal. Only a merge
  records that a yes was from the future. `check` and `sheets` just report it. The alternative is a
  new version whose records also say when the office received them.
- **Should a yes with a wrong, future date block real consent?** It does: `yes 2062-09-01` is a
  refusal until that day, unless it's mended in every copy. A merge on a machine whose clock is
  behind marks good answers in the same way, and they too need mending by hand. The alternative is
  to refuse such a merge.
- **How old may an answer be?** Any age. So a withdrawal that's dated last year by mistake loses to
  an earlier yes, and a trip that reuses a name inherits its consent, both with no warning. The
  alternative is to give each trip a first day for answers.
- **Who is a child?** A name. Two children who share one need telling apart in the files, as in
  `Sam Lee (4B)`. Guardians aren't told apart, so the latest answer counts, whoever gave it.

## Rules that must always hold
1. A child may do only what a guardian said yes to. A missing or unreadable answer is a no.
2. A withdrawn permission stays withdrawn, whatever older copies are merged, in any order and
   however often.
3. Consent dated after the withdrawal restores the permission. Consent on the same day doesn't.
4. A merged file reads back with every answer that went into it, withdrawals included.
5. A supervisor's sheet shows each child in the group, with that child's answers for that trip.
6. Every malformed record is reported with its file and line.
7. A refusal that's on no sheet, with one name misspelled, is listed on each sheet where it could
   overrule a yes.
8. The same records give the same sheets, merged or not, in any order.

## Other rules
- A plain `no` overrules an earlier yes, just as `withdrawn` does.
- Names match whatever their case, spacing, style of apostrophe, quotation mark or hyphen, and
  invisible or control characters. The Turkish ı and İ count as i. Other accents count, and so does
  a break between two words: `Li Na` isn't `Lina`.
- A name can't have `|` or `=` in it, and is blank if none of it can be seen.
- A broken record gets one message, for its first bad field. That says "has a refusal without its ="
  only if nothing else is wrong with the field.
- Beside a refusal without its `=`, a letter is one of any alphabet, so `Travel Noël` is a name. The
  spaces, colons and hyphens inside it are only the ASCII ones.
- "The future" begins tomorrow, in the machine's time zone. A merge keeps a yes from the future, and
  adds an `unreadable` on the same day, so that the yes doesn't come into force when that day comes.
  It does the same with a yes to a question that the record's version lacks.
- A question with nothing after its `=` is an unreadable answer with no date. To give no answer,
  leave the question out.
- Answers with no readable date stay apart in a merged file if they were typed differently, and each
  has to be mended. An unknown word with a good date becomes just `unreadable` and that date.
- A merged file keeps earlier answers too, after the one that stands. It's sorted by trip and child.
- A line ends in LF or CR LF. Records or groups that have only another kind of line break between
  them, such as a lone CR or a vertical tab, are malformed.
- The files have no comments, since a merge would have to drop them or move them.
- The note on a yes after withdrawals gives the latest yes, and each withdrawal's date once, oldest
  first. It has its question's place among the child's notes, and doesn't change the exit code.
- `sheets` reports each slip that's on no sheet, since its name may be misspelled, and exits with 1.
  That includes the slips of a trip that the groups file doesn't have.
- An unmatched slip is all the records with its two names, so its own later yes takes a refusal off
  the list. Rows are spelled and sorted as in a merged file. The list changes no cell or exit code.
- No sheets are printed if the groups file is empty or malformed, or lists a child twice for a trip.
- `check` reports on standard output, and the other commands on standard error. Line numbers in the
  file after `--into` are those from before the merge.
