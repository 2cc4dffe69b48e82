# Reviews

## 2027-01-06, at b9dafbc
**No bug found.** The cases under "For the owner to decide" can still hurt a user.

### What was tried
All of it was run on the built program.
- 1,500 random files with flawed answers, joins, redates and undos. Every cell matched a separate
  model, written from README.md. The sheets were the same shuffled, split, merged, with old copies
  and with `--trip`, and so were the merged bytes in another order.
- Ties, today and tomorrow, impossible dates, time zones, byte order marks, CR LF, UTF-16, tabs,
  no-break spaces, odd `--trip` names, and a sheet piped back in as slips.
- Merging a file into itself, through links, and into a folder, a pipe and the groups file. 40 merges
  at once, a target replaced during a merge, and six killed merges lost nothing. A merged file was
  cut at every byte (case 6).
- 200,000 records on 100 trips, 100,000 answers on one line, 100,000 redates of one answer, 200,000
  broken lines and names of over a megabyte. No run took 2 seconds.

### For the owner to decide
Worst first. Unless a case says otherwise, the group is `Lakes | Mr Okafor | Ada Byron`, and she has
`swimming=yes 2026-09-01`. README.md doesn't warn of cases 5 to 7, and gives the rest as limits.

1. **With `--trip Lakes`, a mistyped withdrawal can leave no sign.** Each of these gives Swimming
   yes, no note, no list and exit code 0, and passes `check`:

       v2 | Ada Biron | Lake | swimming=withdrawn 2026-10-05
       v2 | Lakes | Ada Byron | swimming=withdrawn 2026-10-05
       v2 | Ada Byron | Lakes swimming – withdrawn 2026-10-05

   The first does so even if `Ada Biron | Lakes` is joined to her. A full run warns, but in the same
   words as for every finished trip.
2. **A withdrawal under other real names leaves no sign in any run.** Type it under `Al Byron`, who's
   in a group, or under `Zoo`, where she has a group too, and her Lakes cell says yes, with exit code
   0. So does joining a misspelled Lakes slip to her Zoo slip. If she has no group on the other trip,
   only a full run warns.
3. **A correction can silently drop a refusal.** Each of these gives yes, with no note and exit code 0:
   - A blank `swimming=` is redated to 2026-08-01, and a new slip then has another blank. The same
     goes for `swimming=withdrawn.`, whose full stop gets it past the rule that a bare `withdrawn`
     can't be redated.
   - She has `swimming=withdrwn 2026-09-01`, and that day's yes is moved to 2026-08-01.
   - `swimming=withdrawn 2026-10-05` has a tab for its space, and is redated to 2026-08-01.

   An undo with a misspelled name isn't reported either, so the wrong join goes on giving her another
   child's yes.
4. **A wrong date can beat a refusal.** `swimming=no 2026-01-05`, meant for 2027, gives yes with no
   note. A `yes 2027-01-07` that's on file before a withdrawal on 2027-01-06 restores the permission
   the next day, unless it has been merged by then.
5. **Finished trips fill the list of unmatched refusals,** in just the setting of the `--trip` ticket.
   `v2 | Ada Byron | Farm | swimming=no 2026-10-05` puts `Ada Byron  Farm  Swimming` on her Lakes
   sheet, even with `--trip Lakes`. That follows rule 7, but the ticket says that other trips' slips
   are left out, and a real misspelling is easy to miss among such rows.
6. **A merged file that's cut short loses its undos first.** Join another child's later yes over her
   withdrawal, undo the join, and merge. Cut the file before the undo, or inside its last name, and
   the cell is yes again, with exit code 0. Nothing marks a merged file's end.
7. **Two groups files can't safely be combined.** With `--groups a --groups b`, only `b` is read, and
   nothing says so unless a child in `a` has a slip. A repeated `--into` drops the first in the same
   way. If `a` lacks its last line break, `cat a b` puts the first group of `b` on the sheet of the
   last supervisor of `a`. The signs are odd rows such as `Ada ByronLakes`, and a warning if she has a
   slip.
8. **Names are all that tell people and trips apart.** A namesake's later yes overrules her
   withdrawal, and a yes from 2019 counts for this year's Lakes. The exit code is 0.
