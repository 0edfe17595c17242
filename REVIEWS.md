# Reviews

## 2027-01-08, at 9dcfeac

**No bug found.**

### What I tried, on the built server

- 4,000 random changes to groups, hand-ins, marks, projects, closures, extensions, plans and people,
  with kills and restarts, in a zone 14 hours ahead of UTC. Times included a millisecond either side
  of midnight, and 23:59. After each change, a standing, a forecast, both prices, `free_until` and
  both overdue lists agreed with a brute-force model of my own. Lists had every row in small pages.
- A stranger and every role on 19 routes, sharing an idempotency key. Repeated invitations, old codes
  and tokens, another student's cursor, and 100 races of a project's deletion against new work, an
  extension and a plan.
- Odd names, dates, decimals, patches, queries and cursors, and README.md's examples.
- Starts with a taken, pending, shut-out or malformed `ADMIN_NAME`, or a bad password. None left the
  school without an administrator, or brought an old one back.
- A journal that was cut short or damaged, and a data folder that was linked, replaced while in use
  or opened twice. Nothing was lost without a refusal or a warning.
- 200 students in 200 projects, with a full plan and 20,000 closures. No standing, forecast or price
  took over 0.7 s alone, 40 standings at once were all answered, and 40,000 overdue items came once
  each.

### For the owner to decide

README.md or NOTES.md names the first six, and they look deliberate. Each could hurt someone.

1. **A tutor is told that a student with an extension is overdue.** Work is due at 2027-01-04T16:00,
   and Ann has 14 more days. Early on the 8th, the tutor's list has her 4 days late. Her standing has
   0, and she isn't on the adviser's list. The ticket asks for the standing's figures, which would
   give the extension away. This is NOTES.md's open question.
2. **Removing a student destroys their solo marks at once.** `DELETE /people/:id` got 204, and the
   student's marked work was gone, with no way back but a backup. Deleting a project that has work is
   refused. Should this be too?
3. **The administrator can read a private extension.** I invited a student again, used the code
   myself and listed their extensions. The student would see only that their password and sessions
   had stopped working.
4. **An extension over closed days gives nothing.** Work is due at 2026-11-02T23:59, the Kiln is
   closed on the 3rd and 4th, and it's in at noon on the 6th. It's 2 days late and loses 10 marks,
   with or without a 2-day extension. The adviser gets the usual 204.
5. **Two answers of "free" can rely on the same days.** With 2 late days and two planned projects due
   at 2098-03-03T16:00 (weight 40, mark 60, penalties `[5]`), each is free until 16:00 on the 5th.
   Using both takes the total from 48 to 44, and neither reply warns of it. The standing's price also
   said 0 for a day that the forecast priced at 2, though it did flag the unmarked work.
6. **Work that's in on a closed day can be late.** Due at 16:00 and in at noon on the next day, which
   was closed, it lost 5 marks for the evening between. An earlier ticket chose this.
7. **The log shows who has a plan.** Its audit line for `PUT /students/:student/plan/:project` has the
   caller's id, so rule 12 doesn't hold against whoever reads the log. It doesn't show whose an
   extension is, or its reason.
8. **Names that look alike can be different people.** `ann`, `ａｎｎ` and `аnn` (with a Cyrillic а) were
   all accepted, as were `Straße` and `STRASSE`, and `Işık` and `IŞIK`. A tutor could pick the wrong
   one. `Ann` beside `ann`, and `ZOË` beside `Zoë`, were refused.
