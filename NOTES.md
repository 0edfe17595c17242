# Notes

## Rules that must always hold

1. No other placement of my late days gives me a higher total on my marks so far.
2. A day when a workshop that I needed was closed never counts as late. So if my work was due by the
   end of a day, and every day from then until I handed in was closed, I'm not late.
3. I only ever spend my own late days, whole, and no more than I have. Nothing that a teammate has or
   spends changes my marks.
4. The price that I'm told for another day is what that day really takes off my total. For the
   forecast's price, that's once the rest has turned out as forecast. Handing in at its `free_until`
   then costs me nothing, and any later costs me something.
5. Nobody but me and the advisers can tell that I have an extension or a plan, and no other student
   sees my marks. So a tutor's overdue list goes by the project's deadline, and only an adviser's
   allows for extensions. This is about replies: the server's log does show who has a plan.
6. Only tutors change projects, hand-ins and marks, or delete work that has been handed in. Only
   technicians record closures, and only advisers grant extensions.
7. Once the service has started with a working administrator in `ADMIN_NAME`, no other administrator
   can read or change anything, and no start leaves a school that had a working one without one.
8. My plan changes nobody's standing or marks. If tutors enter the hand-ins and marks in my forecast,
   and nothing else changes, my standing has the total, late days and final marks that were forecast.
9. I'm listed as overdue exactly once for each project in which my work is late and still not in, and
   never once my hand-in has been entered, however late it was.
10. My extension stays in my list until an adviser withdraws or replaces it, and none is kept once
    I've been removed.
11. A restart changes the school's zone only if it's given a different one. There's one exception: if
    a start's zone couldn't be saved, a later start with no zone uses the one that was saved before,
    or UTC.

## Other rules

Late days and marks:

- There's no rollover, so a student's account is one year's allowance. A student who repeats the
  year needs a new account.
- Only marked work gets late days, though a forecast counts all of its work as marked. They move
  again whenever anything changes, so none is ever final.
- A tie between placements goes by the student's own deadlines as they're shown, with their
  extensions. Of two projects that are due at the same time, the one that was entered first counts as
  due first.
- Work that's never handed in has no mark, and adds nothing to the total or to `weight_marked`.
- Weights needn't add up to 100, since students may take different projects.
- A student sees a mark as soon as it's entered.
- A tutor's mark needs a hand-in time, and a tutor's hand-in time can't be in the future. A closure
  can. In a plan, either may be given without the other, and the time may be past or future.

Time:

- With a deadline of 16:00, the rest of that day is late even if the next day is closed. Weekends
  count unless they're recorded as closed.
- An extension is in calendar days, so a closure inside it doesn't lengthen it. It can be granted
  before the student has work for the project, and it moves with the project's deadline.
- A clock change makes nobody later or earlier, since every day on the school's clock is 24 hours.
  When the clocks go back, the two passes through the repeated hour aren't told apart, and a hand-in
  time in it is accepted from the first time that the clock shows it.
- Zones are compared by name, so going from `Asia/Calcutta` to `Asia/Kolkata` warns of a change. The
  UTC that a start falls back on isn't remembered.
- If the remembered zone isn't one that this build knows, a start with no `SCHOOL_ZONE` fails.

Plans and prices:

- A plan's 200 projects are counted apart from the student's work, so a forecast may have 400. A
  full plan refuses another project with 409, but its entries can still be replaced.
- A plan is listed in the order that its projects were entered, with null for what an entry leaves
  out. Saving or removing an entry gets 204, and removing one that isn't there gets 404.
- A planned time that's exactly now hasn't passed.
- A price that starts from a deadline of 23:59 counts its days from 23:59, and not from midnight.
- `free_until` is exact to the millisecond, and runs on through closed days. It's in the past if a
  tutor has entered a hand-in whose free time has since run out.

Deleting and listing:

- Deleting a project deletes its plan entries without a word, and deleting a workshop deletes its
  closures.
- A deleted project's last title is stored for good, whether or not it had extensions. It's only
  shown in a list of extensions.
- A page of the overdue list carries on after the last item of the page before, even if that item has
  since left the list. In any list, a `?from=` that isn't one of its own gets the first page.

People:

- Tutors can't see a student's total or late days spent, which would give an extension away, so an
  adviser collects the final marks. Tutors do see each student's allowance, so extra late days aren't
  a private way to help someone.
- The administrator can't see extensions, but is trusted: they hand out the invitation codes, so
  they could make an adviser's account or take over a student's.
- A person's name and role never change. Workshops' names are unique whatever their case.
- An administrator leaves only by being shut out at a start. No request removes one or resets their
  password. If shutting them out can't be saved, the start fails and nothing is served.
- A shut-out administrator's name never makes an administrator again, but a student or a member of
  staff can be invited by it.
- An `ADMIN_NAME` that isn't UTF-8 gives no working administrator, since nobody can log in by it.
