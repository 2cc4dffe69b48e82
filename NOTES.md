# Notes

## Open questions
- **Should a redate be refused if it moves a refusal to before a date that the answer itself gives?**
  It isn't, since new dates are taken on trust. So `yes 2026-09-01 withdrawn 2026-10-05` can be
  redated to 2026-08-01, and then loses to a separate yes of 2026-09-01, with no note. So can a
  withdrawal with a tab before its date, if an earlier merge wrote it as `unreadable (…)`.

## Rules that must always hold
1. A child may do only what a guardian said yes to. A missing or unreadable answer is a no.
2. A withdrawn permission stays withdrawn, whatever older copies are merged, in any order and
   however often.
3. Consent dated after the withdrawal restores the permission. Consent on the same day doesn't.
4. A merged file reads back with every answer, correction and undo that went into it, withdrawals
   included. It has no broken record, unless it's read on a day before a redate's new date.
5. A supervisor's sheet shows each child in the group, with that child's answers for that trip and
   those of all the slips joined to it, as redated.
6. Every malformed record is reported with its file and line, except an answer that a redate covers.
7. A refusal that's on no sheet, with one name misspelled, is listed on each sheet where it could
   overrule a yes. A trip that's mistyped as another that has groups is taken for that trip.
8. The same records give the same sheets, merged that day or not, in any order.
9. Whatever the corrections, a `no` or `withdrawn` with a readable date counts on that date, for the
   names that it was typed under and all joined to them.
10. A merged correction holds until it's undone, and an undo for good, whatever copies are merged,
    in any order and however often.
11. Files with no corrections give the same results as before there were corrections, except where
    a fault has been fixed since.
12. With `--trip`, every group of a named trip gets its sheet, once, and no other group does.
13. Without `--trip`, every result is the same as before there was that option, with the same
    exception.
14. No redate turns an answer that mentions a refusal into consent.
15. A dated answer counts the same, whichever spaces, tabs or no-break spaces come before its date.
16. No file that's named on the command line is silently ignored.

## Other rules
- A broken record stops the work: nothing is merged or printed until it's mended, since it might be
  anybody's withdrawal. An answer that can't be read is just a no for that child and question.
- A missing answer cancels nothing. Otherwise every outdated copy would cancel the questions that
  its version lacks.
- A child is a name. Guardians aren't told apart, so the latest answer counts, whoever gave it.
- An undated answer blocks consent until it's redated, or its date is written in every copy. One
  from the future blocks it until that date, unless it's mended in every copy or is a yes that's
  redated.
- A yes that's first merged after its wrong date counts. Only a merge records that a yes was from
  the future, and `check` and `sheets` just report it.
- Dates count as typed, however old, so a trip that reuses a name inherits its consent.
- A plain `no` overrules an earlier yes, just as `withdrawn` does.
- Names match whatever their case, spacing, style of apostrophe, quotation mark or hyphen, and
  invisible or control characters. The Turkish ı and İ count as i. Other accents count, and so does
  a break between two words: `Li Na` isn't `Lina`. Several hyphens in a row count as one, even with
  spaces between them, and so do several apostrophes and quotation marks.
- A name can't have `|`, `=` or a refusal in it, and is blank if none of it can be seen.
- A broken record gets one message, for its first bad field. It's the one about a refusal without
  its `=` only if nothing else is wrong with the field.
- Beside a refusal without its `=`, a letter is one of any alphabet, so `Travel Noël` is a name. The
  spaces, colons and hyphens inside it are only the ASCII ones.
- "The future" begins tomorrow, in the machine's time zone. A merge keeps a yes from the future, and
  adds an `unreadable` on the same day, so that the yes doesn't come into force when that day comes.
  It does the same with a yes to a question that the record's version lacks.
- A question with nothing after its `=` is an unreadable answer with no date. To give no answer,
  leave the question out.
- Answers with no readable date stay apart in a merged file if they were typed differently, and each
  has to be mended.
- An unknown word with a good date merges as just `unreadable` and that date.
- A merged file keeps earlier answers too, after the one that stands. It's sorted by trip and child.
- A line ends in LF or CR LF. Records or groups that have only another kind of line break between
  them, such as a lone CR or a vertical tab, are malformed.
- The files have no comments, since a merge would have to drop them or move them.
- The note on a yes after withdrawals gives the latest yes, and each withdrawal's date once, oldest
  first. It has its question's place among the child's notes, and doesn't change the exit code.
- `sheets` reports each slip that's on no sheet, since its name may be misspelled, and exits with 1.
  That includes the slips of a trip that the groups file doesn't have. With `--trip`, it reports
  only those of the named trips.
- A sheet doesn't look for unmatched refusals under the other names that are joined to its children.
  So even once `Ada Biron | Lakes` is joined to Ada Byron, a withdrawal under `Ada Biron | Lake` has
  both names misspelled, and is on no list.
- `--trip` changes no page. Slips that were typed for other trips still count where they're joined
  to a child, and are still listed as unmatched refusals, by rules 5, 7 and 9.
- `--trip` doesn't warn of a slip whose trip may be a misspelling of a named one, since nothing tells
  `Lake` from a finished trip. `Ada Byron | Lake` is still listed on her sheet, by rule 7, but the
  exit code is 0. `Ada Biron | Lake` shows only in a run without `--trip`.
- `--trip` doesn't gather a trip's pages: if the groups file mixes two trips, so do the sheets.
- Each `--trip` name that's blank or has no groups is given as it was typed, once for each spelling.
  They're checked once the groups file is accepted, and before the joins.
- An unmatched slip is all the records with its two names, so its own later yes takes a refusal off
  the list, and that of a slip joined to it doesn't. Rows are spelled and sorted as in a merged
  file, where a redate that counts is taken for a record. The list changes no cell or exit code.
- No sheets are printed if the groups file is empty or malformed, or lists a child twice for a trip.
- `check` reports on standard output, and the other commands on standard error. Line numbers in the
  file after `--into` are those from before the merge.
- `same`, `redate` and `undo` are written in lower case, as a version is.
- A `same` that names one slip twice is accepted, and does nothing.
- Two joined names that are both in groups stop the sheets even if neither has a slip, and even if
  they're one child on two trips. `check` and `merge` don't read the groups, so they accept the
  join.
- A yes with no readable date is one whose first word is `yes`, up to a plain space. So
  `yes, 5 Oct` is redated to `unreadable`, and so is `yes 5 Oct` with a tab after its `yes`. So is
  `unreadable (yes 2026-09-01)`, which no merge writes for a yes.
- In an answer that mentions a refusal, the digit that a redate needs is one of 0 to 9, anywhere
  after the `=`. A letter beside the word is one of any alphabet, so `yes Noël` mentions none.
- A redate of a dated yes to its own day is broken, since that isn't an earlier day.
- An undo of a redate has to give the same new date, and leaves the answer's other redates alone.
- A merged file has its joins, then its redates, and then the undos in that order. Each is spelled
  as one of its copies was, by the same preference as a slip's names, and quotes its answer as a
  merge writes it.
