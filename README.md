# slips

`slips` is a terminal command for a school office that keeps trip permission slips in text files. It
checks those files, merges them into one, and prints a sheet that tells each supervisor what the
children in their group may do. A missing or unreadable answer counts as no, and no outdated copy
can bring back a permission that a guardian has withdrawn.

The main rules for consent, reading, merging and what a sheet says are proved for all inputs. Other
things are only tested, such as which spellings count as one name, the look of a sheet and the way
that the commands join those parts up. [How sure it is](#how-sure-it-is) has the details, and
[Limits](#limits) lists the mistakes that the program can't catch.

## Running it
Run these commands in the project's folder. The first builds the program as tmp/main. The others
check two months' slips, merge them into the office's file, and print the sheets from that.

    stet build
    tmp/main check examples/september.slips examples/october.slips
    tmp/main merge --into tmp/office.slips examples/october.slips examples/september.slips
    tmp/main sheets --groups examples/groups.txt tmp/office.slips

- `check` reports each malformed record by file and line. Here it prints
  `5 records read, 0 problems`.
- `merge` adds the files to the one after `--into`, which keeps the answers that it already has. That
  file ends up with one record for each child and trip, in the newest version, and then the
  corrections. Here the command prints nothing, since nothing is wrong.
- `sheets` takes one slip file or several, and prints a page for each group in the groups file.

The example has two groups, so `sheets` prints these two pages, with a form feed on the line between
them. Yours will have the date on which you print them.

```
Trip:        Lakes
Supervisor:  Mr Okafor
Printed:     2027-01-07

Child       Travel  Emergency treatment  Swimming  Photos  Overnight stay
Ada Byron   yes     yes                  NO        yes     NO
Ben Okri    yes     yes                  NO        NO      NO
Cy Twombly  NO      NO                   NO        NO      NO

Notes
Ada Byron   Swimming: permission withdrawn (2026-10-05)
Cy Twombly  no slip on file

A child may do only what is marked yes.

Trip:        Lakes
Supervisor:  Ms Hale
Printed:     2027-01-07

Child       Travel  Emergency treatment  Swimming  Photos  Overnight stay
Zoë O'Neil  yes     yes                  yes       NO      yes

A child may do only what is marked yes.
```

The exit code is 0 if all is well, 1 if the job was done but something was reported, and 2 if the
job wasn't done.

`--into` and `--groups` each take one file. If either is given twice, even with the same file,
standard error names the option, and nothing is written or printed.

## The sheets
A withdrawal gets a note if it's the latest answer. So does a yes that stands over one, in case the
withdrawal's year was mistyped: `Swimming: yes (2026-09-01) after withdrawal (2026-01-05)`.

A slip that's on no sheet is *unmatched*, and may have a misspelled name. `sheets` warns of it on
standard error, and doesn't guess who was meant. A sheet considers each such slip that has its trip,
or one of its children and a trip that the groups file lacks. If changing the other name could turn
a yes on the sheet into NO, the slip is listed after the notes, with those questions:

    Unmatched refusals: ask the office
    Ada Biron  Lakes  Swimming

To print the sheets for just one trip, name it:

    tmp/main sheets --groups examples/groups.txt --trip Lakes tmp/office.slips

Give `--trip` again for each further trip. Names match as they do in the files, whatever their case
or spacing. Each of those trips' groups gets the page that it gets in a full run, once, in the order
of the groups file. Only those trips' slips are warned of for being on no sheet. If a name is blank
or has no groups, standard error gives each such name, and no sheets are printed.

## The files
Files are UTF-8 text, and blank lines are skipped. A slip file has one record on each line: the
version, the child, the trip, and any number of answers.

    v2 | Ada Byron | Lakes | travel=yes 2026-09-01 | swimming=withdrawn 2026-10-05

| Version | Questions |
|-|-|
| `v1` | `travel`, `emergency` |
| `v2` | those, and `swimming` |
| `v3` | those, and `photos`, `overnight` |

An answer is `yes`, `no` or `withdrawn`, and then its date. Any run of spaces, tabs and no-break
spaces (U+00A0) between them counts as one space. To record a change of mind, add a line.
A child may do something only if there's a `yes` from a later day than every refusal.

- **A flawed answer** is reported, and counts as a refusal on its date. That's an unknown word, a
  date in the future, or a question that the record's version lacks. If the date can't be read, the
  refusal outlasts every `yes`. A merged file records these refusals, most as `unreadable`, and
  keeps what was typed if there's no readable date: `withdrawn 5 Oct`, `unreadable (yes 5 Oct)`. To
  mend one, redate it as shown below, or edit it in every copy. It's easiest to `check` first.
- **A broken record** has a version, a name or a question that can't be made out, or has lost a `|`
  or an `=`. It could hide a withdrawal, so nothing is merged or printed until it's mended.
- **A refusal without its `=`** breaks the record, in any field, and even in a file that an earlier
  merge wrote. That's a question's name, then spaces, tabs, colons or hyphens, then `no` or
  `withdrawn`, in any ASCII case and with no letter directly before or after it all. So
  `Lakes swimming withdrawn` and `(PHOTOS - No)` are refused, and `Overnight Norway` isn't. A groups
  line with such a name is malformed.

The groups file has lines of `TRIP | SUPERVISOR | CHILD | CHILD ...`. Each line that's malformed or
isn't UTF-8 is reported by file and line, and no sheets are printed.

## Correcting a mistake
If you edit a mistake out of a file, the next old copy brings it back. So leave it, and add a
correction to any slip file:

    same | Ada Biron | Lakes | Ada Byron | Lakes
    redate | Ada Byron | Lakes | swimming=yes 1/9/2026 | 2026-09-01

Corrections count as records, and apply to all the files that are read with them, in any order.
Merge them into the office's file to make them last. It keeps the slips uncorrected, and then has
each correction and undo once.

**`same`** joins two slips, each named by child and trip. Either can come first, and joins carry
through chains. A child's cells and notes come from all the slips joined to theirs. If two joined
slips are both in groups, `sheets` names both children, prints no sheets and exits with 2.

**`redate`** gives an answer a new date. Use the names that it was typed under, even if they're
misspelled, and quote it as it was typed or as a merge writes it. It's then no longer reported. Only
these can be redated:

| Answer | Example | What it becomes |
|-|-|-|
| A yes with no readable date | `yes 1/9/2026` | A yes on the new date |
| A yes with a date | `yes 2062-09-01` | A yes on the new date, which has to be earlier |
| `no` or `withdrawn` with a digit, but no readable date | `no 5 Oct` | That word, on the new date |
| Any other word, or a blank, with no readable date | `maybe` | `unreadable` on the new date |

An answer with no readable date *mentions a refusal* if it has `no` or `withdrawn` anywhere after its
`=`, in any ASCII case, with no letter directly before or after. It can be redated only if it has a
digit, so `withdrawn.` can't be. And it never becomes a yes: `yes 2026-09-01 withdrawn 2026-10-05`
is treated in every way as an unknown word is.

Given several new dates, a yes takes the earliest, and any other answer the latest. One redate's
result isn't redated by another. A redated yes that matches nothing does nothing. Any other redate
counts even so, as if it had been typed in a record.

**`undo`** cancels the correction that follows it on the line, for good, even one that's merged
later:

    undo | same | Ada Biron | Lakes | Ada Byron | Lakes

A correction or an undo that doesn't fit these rules is a broken record, and so is one whose new date
is unreadable or in the future. That holds even in a file that an earlier merge wrote.

## Limits

### Files
- **One broken record stops the work,** for every child and trip, until it's mended.
- **A file that's cut short may go unnoticed,** since nothing marks a file's end. A merged one loses
  its undos first, so the corrections that they canceled count again.
- **A mistyped groups line can be accepted.** If it lacks its supervisor, the first child is taken
  for the supervisor. If it lacks a `|`, two names become one. If two lines have run together, all
  their children go to the first supervisor. So look over the names on each sheet.
- **A release from before corrections** takes each one for a broken record.

### Names
- **A child is a name.** Two children who share one need telling apart in the files, as in
  `Sam Lee (4B)`. The latest answer counts, whichever guardian gave it.
- **A reused trip name inherits consent,** so give each year's trip a name of its own.
- **A rare mark may still make another name.** Most styles of apostrophe, quotation mark and hyphen
  match, and several in a row count as one, so `"Hamlet"`, `❝Hamlet❞` and `''Hamlet''` are one trip.
  A name with a rarer mark, such as U+275F, is treated as any other misspelling is.

### Answers and dates
- **A missing answer cancels nothing.** To take back a yes, write `no` or `withdrawn`.
- **A refusal without its `=` is only found in the form above.** `swiming withdrawn`,
  `swimming, no`, `no swimming` and `swimmingno` still pass for part of a name or a remark, and so
  does one with a long dash or a no-break space as its gap. A real name in that form, such as
  `Travel No 2`, has to be written another way.
- **An unknown word with a good date merges as `unreadable`,** and the word is lost.
- **An undated or future answer blocks consent.** `yes 2062-09-01` is a refusal until that day,
  unless it's redated, or mended in every copy. A merge on a machine whose clock is behind marks
  good answers in the same way.
- **What an earlier merge wrote as `unreadable (…)` stays undated,** even if it only had a tab or a
  no-break space before its date. To redate it, quote it as the merged file has it. Other kinds of
  space, such as U+202F, still make a date unreadable.
- **Dates count as typed.** A withdrawal with too early a year still loses, and the cell says yes.
  Its note looks just like that of a permission that was really restored. A `no` or an unreadable
  answer that loses in this way gets no note.
- **A yes that's first merged after its wrong date counts,** even against a withdrawal that was
  really later. Nothing then tells it from fresh consent.

### Unmatched refusals
- **An unmatched refusal is only listed,** and the cell still says yes until the slip is joined to
  the child's, or its name is mended.
  - A slip with both names misspelled is on no list, and only standard error warns of it. That's so
    even if another slip with one of those spellings is joined to a child.
  - A trip that's mistyped as another in the groups file is taken for that other trip.
  - A slip whose mistyped names are those of a child in a group, on that trip, is taken for that
    child's, with no warning.
- **A finished trip's refusals can be listed as unmatched on a coming trip's sheet.** Once `Farm` is
  out of the groups file, nothing tells it from a misspelled trip. So a refusal under
  `Ada Byron | Farm` is listed on her Lakes sheet if it could overrule a yes, even with `--trip`.

### Corrections and undos
- **Corrections are taken on trust,** and a sheet doesn't show them. A wrong join gives a child
  somebody else's consent, and a wrong new date can put a yes after a withdrawal.
- **A wrong join stops the sheets only while both children are in groups.** Once one of them is
  taken out of the groups file, the other gets that child's answers, with no warning.
- **A correction or an undo that matches nothing isn't reported,** since its match may be merged
  later. So look at the sheets after you add one.
- **An undo can't be undone.** That answer can never be redated to that day again, though a new
  record can say the same. Those two slips can only be joined again through a third name.
- **Some mistakes still have to be mended in every copy.** A refusal with a readable date can't be
  redated, even from the future, and nor can an answer that mentions a refusal and has no digit. No
  correction takes an answer away from a child in a group whose names it was typed under.

### Redates
- **A redate can move a refusal to before a date that the answer itself gives,** since new dates are
  taken on trust. If `yes 2026-09-01 withdrawn 2026-10-05` is redated to 2026-08-01, it loses to a
  separate yes of 2026-09-01, with no note. So can a withdrawal with a tab before its date, if an
  earlier merge wrote it as `unreadable (…)`.
- **A redate doesn't notice a refusal in other words.** `yes 1/9, cancelled 5/10` and
  `yes 1/9, not now` are redated to a yes, and `refused` can be redated though it has no digit. So
  read the whole answer first. Any `no` counts, so `yes 1/9, no problem` becomes `unreadable`.
- **A later answer that's typed just like a redated one is redated too,** if it has the same names
  and question. A second blank or `withdrawn 5 Oct` takes the first one's date, isn't reported, and
  loses to any yes after that date. So give each new answer a readable date.
- **Moving a yes drops any `unreadable` for that question on its old day,** even one that was typed
  as `withdrwn`. And a redated yes counts even if its record's version lacks the question.

### Printing only some trips
- **`--trip` doesn't warn of a misspelled trip,** which it can't tell from a finished one. With
  `--trip Lakes`, a refusal under `Ada Byron | Lake` is still listed on her sheet if it could
  overrule a yes, but the exit code is 0. One under `Ada Biron | Lake` shows nowhere. So before a
  trip, run `sheets` once without the option, and read the warnings.
- **`--trip` still checks all of every file.** On any trip, a flawed answer is reported and gives
  exit code 1, and a broken record, a bad groups line or two joined children stop the sheets.
- **`--trip` takes one whole name,** so `Zoo` doesn't find `City Zoo`, and a trip that has slips but
  no groups can't be printed. `check` and `merge` don't take the option.

## How sure it is

### What is proved
`stet prove --thorough` proves these rules for all inputs.
- **Consent.** Something is allowed exactly when there's a yes that's dated after every refusal. So
  silence is a no, a tie is a no, and neither the order of the answers nor their repeats can matter.
- **Reading.** Any slip file, in any version and however it was typed, is read as src/grammar.stet
  says, without a crash. Before any corrections:
  - A yes can give consent only if it was written for that child, trip and question, in a version
    that asks it, and dated today or earlier.
  - An answer has the same word and date, whichever spaces, tabs and no-break spaces are between them.
  - Any other answer is a refusal on its date, or else the file has a broken record.
  - Text such as `swimming=withdrawn` gives a refusal or a broken record wherever it is on a line,
    except where a redate or its undo quotes it with no readable date.
  - A refusal without its `=`, in the form given above, breaks the record in any field.
- **Reports.** Each broken record, and each flawed answer that no redate covers, gets a message with
  its file and line, and nothing else in a slip file does. Which reason a message gives is only
  tested.
- **Merging** keeps every answer that was read, with its own child and trip, and adds none. That
  includes what was typed for an answer with no readable date. No merged file is made once a broken
  record has been read.
- **A merged file reads back** with every answer, on any day, even if it has a yes from the future.
  On the day of the merge or later, it has just the same answers, corrections and undos, and no
  broken record. On an earlier day it may gain refusals, but no yes, and has a broken record only if
  one of its new dates is then in the future.
- **A correction holds** once it's been read, unless its undo is read too, before it or after.
- **Redates** take away just the answers that they cover, and add just those that the rules above
  give. They come before the joins.
- **Joins.** A child in a group gets the answers of just their own slip and those joined to it,
  through any chain, and other slips stay as they are. Joins stop the sheets exactly when two
  children in groups are joined.
- **Whatever the corrections:**
  - A `no` or `withdrawn` with a readable date counts on that date for the child that it was typed
    for or is joined to, or else stays on its own slip. A readable date is `YYYY-MM-DD`, after
    such spaces and with nothing following it.
  - Each yes that a child gets comes from a yes to that question on one of their slips. A dated yes
    never moves to a later day, but an undated one can be given a day after a withdrawal.
  - An answer that mentions a refusal is never redated to a yes, nor at all if it has no digit.
- **With no corrections,** the sheets are made from the slips just as they were read.
- **Groups.** If the groups file is accepted, each child on a line is in a group with that line's
  trip and supervisor, and no group has a child that wasn't listed for it.
- **Trips.** The names after `--trip` are accepted exactly when each has groups. Just those trips
  are then selected, or every trip if none is named.
- **Sheets.** Each group of a selected trip gets one page, and no other group does. A page doesn't
  depend on which trips are selected. It begins with its trip, its supervisor, the date and a table.
  The table has a row for each child, with yes in a question's column just when that child is
  allowed it on that trip. Then come the notes, the unmatched refusals and the closing sentence.
- **Notes.** A withdrawal has a note whenever it's the child's latest answer to that question, so
  not once a `no` or a flawed answer follows it. A yes that stands over withdrawals has a note too,
  with their dates, once each and oldest first.
- **Unmatched refusals.** A sheet lists a slip under a question exactly when all of these hold:
  - The slip is on no sheet.
  - It has the sheet's trip, or else one of the sheet's children and a trip with no groups.
  - Changing its other name could turn a yes in that question's column into NO.
- **Warnings.** Each slip of a selected trip that's on no sheet has a warning that names its child,
  or its trip if that has no groups. No other slip has one.

The rules for sheets, notes, unmatched refusals and warnings are about the slips once they've been
corrected. A slip is "on no sheet" if its child has no group for its trip in the whole groups file.

### What is only tested
`stet test --thorough --scripts` tries these on chosen and generated inputs.
- **Names.** Only tests check which spellings count as one name, in the files and after `--trip`.
  All the proofs take that as given, so a withdrawal whose name is misspelled changes no cell until
  it's joined.
- **Groups.** A supervisor's lines for a trip make just one group, with each child once. The groups,
  and so the pages, keep the order of the groups file. Only tests check which groups files are
  refused.
- **Messages.** Each `--trip` name that's refused is given, and a blank one matches no trip. Both
  children are named when a join stops the sheets. Only tests check the rest of each warning's words.
- **Redates.** A redate doesn't take an `unreadable` for a yes, if it's in a form that no merge gives
  a yes.
- **The look of a sheet.** Only tests check the wording of the headings, and how the cells line up
  under them. The same goes for the other notes, for the order of the notes and that there are no
  extra ones, for the order and spelling of the unmatched refusals, and for how a row's dates or
  questions are joined into text.
- **Order.** The same records give the same sheets, byte for byte, merged that day or not and in any
  order.
- **The merged file** has just one record for each slip, even one with no answers, and each
  correction only once. Its lines and answers are in a fixed order, and its bytes don't depend on the
  order of the merges.
- **Today** is the date in the machine's time zone. Each command is run on both sides of midnight, in
  five zones.
- **The commands** join these parts up. They read every file and the merge's target, print the
  messages, stop at a broken record, refuse a repeated `--into` or `--groups`, and give the right
  exit code. Generated hand-typed files are checked, merged over several days and printed, and the
  results are compared with a model's. So are those of generated files with corrections. Runs with
  `--trip` are compared with full runs.
- **Saving.** A crash leaves the old merged file or the new one, and two merges at once lose nothing.

### What is checked as it runs
The program reads only the files on its command line and the time zone's, and changes only the one
after `--into`.

## Finding your way in the code
src/main.stet has the commands, and is the only module that touches files. Each other module begins
with a comment that says what it's for. NOTES.md has the rules that must always hold.

| For | Look in src/ at |
|-|-|
| The rule for consent | consent.stet |
| Reading and writing slip files | codec.stet, undated.stet, buried.stet and faults.stet |
| What reading is proved to do | grammar.stet and safety.stet |
| Matching names, and merging | names.stet, slips.stet and intake.stet |
| Corrections | corrections.stet, redates.stet and joins.stet |
| Groups and `--trip` | groups.stet, rolls.stet and trips.stet |
| Sheets and unmatched slips | sheets.stet, unmatched.stet and warnings.stet |
| The lemmas behind the claims | proofs/ |
| A module's tests | The .tests file beside it |
| The tests of whole commands, by subject | command_tests/ |
| The tests' slow models, generators and shared helpers | testing/ |

The scripts in test/ run the built program, on small files and on very large ones.
