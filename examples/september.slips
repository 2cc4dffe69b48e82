v1 | Ben Okri | Lakes | travel=yes 2026-09-02 | emergency=yes 2026-09-02
v2 | Ada Byron | Lakes | travel=yes 2026-09-01 | emergency=yes 2026-09-01 | swimming=yes 2026-09-01
v2 | Zoë O'Neil | Lakes | travel=yes 2026-09-03 | emergency=yes 2026-09-03 | swimming=no 2026-09-03
