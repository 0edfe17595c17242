# Reviews

## 2027-01-08, at 9dcfeac

**No bug found.**

### What I tried, on the built server

- 4,000 random changes to groups, hand-ins, marks, projects, closures, extensions, plans and people,
  with kills and restarts, in a zone 14 hours ahead of UTC. Times included a millisecond either side
  of midnight, and 23:59. After each change, a standing, a forecast, both prices, `free_until` and
  both overdue lists agreed with a brute-force model of my own. Lists had every row in small pages.
- A stranger and every role on 19 routes, sharing an idempotency key. Repeated invitations, old codes
  and tokens, another student's cursor, and 100 races of a project's deletion against new work, an
  extension and a plan.
- Odd names, dates, decimals, patches, queries and cursors, and README.md's examples.
- Starts with a taken, pending, shut-out or malformed `ADMIN_NAME`, or a bad password. None left the
  school without an administrator, or brought an old one back.
- A journal that was cut short or damaged, and a data folder that was linked, replaced while in use
  or opened twice. Nothing was lost without a refusal or a warning.
- 200 students in 200 projects, with a full plan and 20,000 closures. No standing, forecast or price
  took over 0.7 s alone, 40 standings at once were all answered, and 40,000 overdue items came once
  each.

### For the owner to decide

README.md or NOTES.md names the first six, and they look deliberate. Each could hurt someone.

1. **A tutor is told that a student with an extension is overdue.** Work is due at 2027-01-04T16:00,
   and Ann has 14 more days. Early on the 8th, the tutor's list has her 4 days late. Her standing has
   0, and she isn't on the adviser's list. The ticket asks for the standing's figures, which would
   give the extension away. This is NOTES.md's open question.
2. **Removing a student destroys their solo marks at once.** `DELETE /people/:id` got 204, and the
   student's marked work was gone, with no way back but a backup. Deleting a project that has work is
   refused. Should this be too?
3. **The administrator can read a private extension.** I invited a student again, used the code
   myself and listed their extensions. The student would see only that their password and sessions
   had stopped working.
4. **An extension over closed days gives nothing.** Work is due at 2026-11-02T23:59, the Kiln is
   closed on the 3rd and 4th, and it's in at noon on the 6th. It's 2 days late and loses 10 marks,
   with or without a 2-day extension. The adviser gets the usual 204.
5. **Two answers of "free" can rely on the same days.** With 2 late days and two planned projects due
   at 2098-03-03T16:00 (weight 40, mark 60, penalties `[5]`), each is free until 16:00 on the 5th.
   Using both takes the total from 48 to 44, and neither reply warns of it. The standing's price also
   said 0 for a day that the forecast priced at 2, though it did flag the unmarked work.
6. **Work that's in on a closed day can be late.** Due at 16:00 and in at noon on the next day, which
   was closed, it lost 5 marks for the evening between. An earlier ticket chose this.
7. **The log shows who has a plan.** Its audit line for `PUT /students/:student/plan/:project` has the
   caller's id, so rule 12 doesn't hold against whoever reads the log. It doesn't show whose an
   extension is, or its reason.
8. **Names that look alike can be different people.** `ann`, `ａｎｎ` and `аnn` (with a Cyrillic а) were
   all accepted, as were `Straße` and `STRASSE`, and `Işık` and `IŞIK`. A tutor could pick the wrong
   one. `Ann` beside `ann`, and `ZOË` beside `Zoë`, were refused.

## 2027-01-08, at 1edab7c

**No bug found.** This review looked where the one above didn't.

### What I tried, on the built server unless it says otherwise

- 600 races of a login, a change of password or a join against a new invitation or a removal. No old
  token or password survived. A code or a name that was used twice at once worked once. In 150 races
  of a student's removal against new work, an extension and a plan, no work or extension was left.
- Data from the builds at 51450ac and 3a42ac9. Its lists, standings and quotes were the same after
  the upgrade. Once there was a plan, the old builds refused to start, and lost nothing.
- A journal that couldn't grow, and eight copies of the data folder that were taken during writes.
  Nothing that had been acknowledged was missing after a restart.
- 1,000 students, with 300 joining and logging in at once from one address, and an administrator
  replaced after them. Removing a student from 200 groups of 200 took 0.2 s on a busy server. Of 150
  of the largest standings at once, 136 were answered within 19 s, and the library held off 14 (429).
- Inviting again and logging in by names in several scripts, an `ADMIN_PASSWORD` with a newline or
  bytes that aren't UTF-8, bad zones, a workshop listed twice, `HEAD`, and odd bodies, paths and ids.
- In a simulation, 420 days of restarts with people who never joined, and then the clock set back.
  They could still be invited or removed, and a newcomer was still listed last.

### For the owner to decide

These go on from the eight above. NOTES.md or README.md names 9 to 12. In the examples Ann has no
late days unless it says so, and the project has weight 40 and penalties `[5]`.

9. **A tutor who deletes a project and enters it again wipes its extensions, and nobody is told.** Ann
   had 7 more days on Pots, due at 2026-11-02T16:00, before any work was entered. In at noon on the
   9th, her 60 became 25. Telling the tutor would give the extension away, but the adviser could be
   told.
10. **A closure up to the deadline gives no more time.** Work is due on Friday 2026-11-06 at 16:00,
    and the Kiln is closed from Monday to Friday. In at 09:00 on Saturday, the first open morning, it's
    a day late and loses 5 marks, just as with no closure. A tutor has to move the deadline.
11. **A forecast charges for work that came in on time, until a tutor enters it.** Ann has 5 late days,
    and her plan has Prints in at noon on 2027-01-04, four hours early. On the 8th, her forecast spent
    4 days on it, and another project's `free_until` was 4 days too soon. The ticket chose this.
12. **A restart without `SCHOOL_ZONE` moves the school to UTC, with no warning in the log.** In a
    school in Asia/Tokyo, work that was two hours overdue left the list, and marking work that had
    come in an hour before got 400, "that's still to come".
13. **A second extension replaces the first.** One adviser gave 7 days with a reason, and another then
    sent `{"days":2}` and got 204. Ann had 2 days, not 9, the reason was gone, and her 60 became 35.
    That's usual for a `PUT`, but README.md says so only of a plan.
14. **A price ignores a query name that it doesn't know.** With one late day, `?day=3` cost 0, as for
    one day, where `?days=3` cost 4. The forecast's price ignores `?mark=` too. The reply does show
    the times and the mark that it used, and an unknown name in a body gets 400.
