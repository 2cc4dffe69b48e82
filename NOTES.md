# Notes

## Open questions
- **What does a malformed record mean, when it might be anybody's withdrawal?** An answer that
  can't be read is a no for that child and question, and the work goes on. But a line whose version,
  child, trip or questions can't be made out is *broken*, and nothing is merged or printed until
  it's mended. Skipping it could leave a withdrawn permission standing.
- **When was a refusal given, if its date can't be read?** Nobody knows, so no consent counts as
  later than it. It stands until someone writes its date in.
- **Does a missing answer cancel a yes in another record?** No. It gives no consent, but it isn't a
  withdrawal, or else every outdated copy would cancel the questions that its version lacks.
- **Who is a child?** A name. Two children who share one need telling apart in the files, as in
  `Sam Lee (4B)`. Guardians aren't told apart, so the latest answer counts, whoever gave it.

## Rules that must always hold
1. A child may do only what a guardian said yes to. A missing or unreadable answer is a no.
2. A withdrawn permission stays withdrawn, whatever older copies are merged, in any order and
   however often.
3. Consent dated after the withdrawal restores the permission. Consent on the same day doesn't.
4. A merged file reads back with every answer that went into it, withdrawals included.
5. A supervisor's sheet shows each child in the group, with that child's answers for that trip.
6. Every malformed record is reported with its file and line.
