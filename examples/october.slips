v3 | Ada Byron | Lakes | swimming=withdrawn 2026-10-05 | photos=yes 2026-10-05
v3 | Zoë O'Neil | Lakes | swimming=yes 2026-10-07 | overnight=yes 2026-10-07
