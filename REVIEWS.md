# Reviews

## 2027-01-06, at b9dafbc
**No bug found.** The cases under "For the owner to decide" can still hurt a user.

### What was tried
All of it was run on the built program.
- 1,500 random files with flawed answers, joins, redates and undos. Every cell matched a separate
  model, written from README.md. The sheets were the same shuffled, split, merged, with old copies
  and with `--trip`, and so were the merged bytes in another order.
- Ties, today and tomorrow, impossible dates, time zones, byte order marks, CR LF, UTF-16, tabs,
  no-break spaces, odd `--trip` names, and a sheet piped back in as slips.
- Merging a file into itself, through links, and into a folder, a pipe and the groups file. 40 merges
  at once, a target replaced during a merge, and six killed merges lost nothing. A merged file was
  cut at every byte (case 6).
- 200,000 records on 100 trips, 100,000 answers on one line, 100,000 redates of one answer, 200,000
  broken lines and names of over a megabyte. No run took 2 seconds.

### For the owner to decide
Worst first. Unless a case says otherwise, the group is `Lakes | Mr Okafor | Ada Byron`, and she has
`swimming=yes 2026-09-01`. README.md doesn't warn of cases 5 to 7, and gives the rest as limits.

1. **With `--trip Lakes`, a mistyped withdrawal can leave no sign.** Each of these gives Swimming
   yes, no note, no list and exit code 0, and passes `check`:

       v2 | Ada Biron | Lake | swimming=withdrawn 2026-10-05
       v2 | Lakes | Ada Byron | swimming=withdrawn 2026-10-05
       v2 | Ada Byron | Lakes swimming – withdrawn 2026-10-05

   The first does so even if `Ada Biron | Lakes` is joined to her. A full run warns, but in the same
   words as for every finished trip.
2. **A withdrawal under other real names leaves no sign in any run.** Type it under `Al Byron`, who's
   in a group, or under `Zoo`, where she has a group too, and her Lakes cell says yes, with exit code
   0. So does joining a misspelled Lakes slip to her Zoo slip. If she has no group on the other trip,
   only a full run warns.
3. **A correction can silently drop a refusal.** Each of these gives yes, with no note and exit code 0:
   - A blank `swimming=` is redated to 2026-08-01, and a new slip then has another blank. The same
     goes for `swimming=withdrawn.`, whose full stop gets it past the rule that a bare `withdrawn`
     can't be redated.
   - She has `swimming=withdrwn 2026-09-01`, and that day's yes is moved to 2026-08-01.
   - `swimming=withdrawn 2026-10-05` has a tab for its space, and is redated to 2026-08-01.

   An undo with a misspelled name isn't reported either, so the wrong join goes on giving her another
   child's yes.
4. **A wrong date can beat a refusal.** `swimming=no 2026-01-05`, meant for 2027, gives yes with no
   note. A `yes 2027-01-07` that's on file before a withdrawal on 2027-01-06 restores the permission
   the next day, unless it has been merged by then.
5. **Finished trips fill the list of unmatched refusals,** in just the setting of the `--trip` ticket.
   `v2 | Ada Byron | Farm | swimming=no 2026-10-05` puts `Ada Byron  Farm  Swimming` on her Lakes
   sheet, even with `--trip Lakes`. That follows rule 7, but the ticket says that other trips' slips
   are left out, and a real misspelling is easy to miss among such rows.
6. **A merged file that's cut short loses its undos first.** Join another child's later yes over her
   withdrawal, undo the join, and merge. Cut the file before the undo, or inside its last name, and
   the cell is yes again, with exit code 0. Nothing marks a merged file's end.
7. **Two groups files can't safely be combined.** With `--groups a --groups b`, only `b` is read, and
   nothing says so unless a child in `a` has a slip. A repeated `--into` drops the first in the same
   way. If `a` lacks its last line break, `cat a b` puts the first group of `b` on the sheet of the
   last supervisor of `a`. The signs are odd rows such as `Ada ByronLakes`, and a warning if she has a
   slip.
8. **Names are all that tell people and trips apart.** A namesake's later yes overrules her
   withdrawal, and a yes from 2019 counts for this year's Lakes. The exit code is 0.

## 2027-01-06, at d7fac60
A second review, of what the first didn't try. **One small bug found.**

### The bug
**Some styles of quotation mark and apostrophe make another name, so a withdrawal doesn't count.**
The groups file is `"Hamlet" | Mr Okafor | Ada Byron`, and the slips are:

    v1 | Ada Byron | "Hamlet" | travel=yes 2026-09-01
    v1 | Ada Byron | ❝Hamlet❞ | travel=withdrawn 2026-10-05

- **The right answer** is Travel NO, with the withdrawal's note and exit code 0, since NOTES.md says
  that names match whatever their "style of apostrophe, quotation mark or hyphen". `“Hamlet”` and
  `«Hamlet»` do give that.
- **The program** prints Travel yes, and lists the withdrawal as an unmatched refusal. A full run
  warns that the trip has no groups, and exits with 1. With `--trip '"Hamlet"'` there's no warning,
  and the exit code is 0.

It's small because the marks are rare, and the sheet lists the refusal. These don't match either:

| Name | Typed as | The mark |
|-|-|-|
| `"Hamlet"` | `″Hamlet″` | U+2033, though the single prime U+2032 matches |
| `"Hamlet"` | `''Hamlet''` | two apostrophes, though one matches |
| `O'Neil` | `O❜Neil` | U+275C |
| `כ"ץ` | `כ״ץ` | Hebrew's U+05F4, though its single form U+05F3 matches |
| `դ'Արկ` | `դ՚Արկ` | the Armenian apostrophe, U+055A |
| `Day-Lee` | `Day⁃Lee` | the hyphen bullet, U+2043 |

### What was tried
All of it was run on the built program.
- 375,000 pairs of spellings, covering the case and normal forms of all of Unicode 14, stacked
  accents and invisible characters, merged and not. Only four pairs stayed apart, each with an acute
  accent that's on no letter. Each character that Unicode calls an apostrophe, a quotation mark or a
  hyphen was tried too, which found the bug.
- Sheets with wide, right-to-left and long names, and with direction overrides or form feeds in names.
- Options among the files, `--`, `-`, file names that aren't UTF-8 or have 255 bytes, slow pipes as
  input, `--into /dev/stdout`, closed output streams, and a write that fails partway. A private merged
  file stays private. Another user's files weren't tried.
- A yes that's merged the day before its date stays a refusal on that day, even with the old copy.
- 20,000 files at once, 160,000 joins among 400 names, 100,000 joins to one name, 3,000 unmatched
  refusals on each of 300 sheets, and 200,000 accents on one letter. The slowest run took 2 seconds.

### For the owner to decide
Worst first, and numbered on from the first review. The group is `Lakes | Mr Okafor | Ada Byron`.

9. **A typo in the groups file can hide a withdrawal.** She has a yes, and the withdrawal is typed
   under `Ada Byron | Lake`. That's listed and warned of until the groups file has the same typo, as
   in `Lake | Ms Hale | Ben Okri`. Then her cell says yes, with no list and exit code 0. `--trip Lakes`
   also leaves out Ms Hale's page, and warns only if Ben has a Lakes slip.
10. **A redate can drop a withdrawal that was added to the end of a yes.**
    `swimming=yes 2026-09-01 withdrawn 2026-10-05` is reported as having "no readable date", and
    README.md offers a redate for that. Redate it to 2026-09-01, and the cell says yes, with no note
    and exit code 0.
11. **A wrong join takes effect when one of the children drops out.** Join `A Byron` to both her and
    `Al Byron`. The sheets are refused while both are in groups. Take Al out of the groups file, and
    his later yes overrules her withdrawal. The note looks like restored consent, and the exit code
    is 0.
12. **A groups line can silently lose a child who has no slip.** `Lakes | Ada Byron | Ben Okri` makes
    her the supervisor, and `Lakes | Mr Okafor Cy Twombly | Ada Byron` gives Cy no row. The exit code
    is 0.
13. **Merging a copy that's cut inside a date blocks that consent.** It's reported, but the merged
    file gains `travel=unreadable (yes 2026-09-)`. Merging the whole copy afterwards leaves the cell
    NO, so the fragment has to be redated or edited out.
14. **A groups file that isn't UTF-8 is refused without a line number,** unlike a slip file. One
    Latin-1 `Zoë` is enough.
