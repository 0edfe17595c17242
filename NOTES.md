# Notes

## Open questions about the spec

- **What should follow a start whose zone couldn't be saved?** That start has to go ahead, so a later
  one with no `SCHOOL_ZONE` goes back to the zone that was saved before, or to UTC, despite rule 17.
  The save isn't tried again, and its warning says that the next start needs the zone too.

## Rules that must always hold

1. No other placement of my late days gives me a higher total on my marks so far.
2. A day when a workshop that I needed was closed never counts as late.
3. I only ever spend my own late days, whole, and no more than I have. Nothing that a teammate has or
   spends changes my marks.
4. The price that I'm told for another day is what that day really takes off my total. For a
   forecast's price, that's once the rest has turned out as forecast.
5. Nobody but me and the advisers can tell that I have an extension, and no other student sees my
   marks. So a tutor's overdue list goes by the project's deadline, and only an adviser's allows for
   extensions.
6. Only tutors change projects, hand-ins and marks, only technicians record closures, and only
   advisers grant extensions.
7. If my work was due by the end of a day, and a workshop that I needed was closed on every day from
   then until I handed in, I'm not late.
8. Once the service has started with a working administrator in `ADMIN_NAME`, no other administrator
   can read or change anything.
9. No start leaves a school that had a working administrator without one.
10. If tutors enter the hand-ins and marks in my forecast, and nothing else changes, my standing has
    the total, late days and final marks that were forecast.
11. With the rest as forecast, handing in at `free_until` costs me nothing, and any later costs me
    something.
12. My plan changes nobody's standing or marks, and nobody but me and the advisers can tell that I
    have one.
13. Once my hand-in has been entered, I'm not listed as overdue for that project, however late it
    was.
14. If I have work that's late and still not in, I'm listed as overdue for it exactly once.
15. Once work has been handed in, only a tutor can delete it or its mark.
16. My extension stays in my list until an adviser withdraws or replaces it, and none is kept once
    I've been removed.
17. A restart changes the school's zone only if it's given a different one.

## Other rules

- A group shares one hand-in and one mark, and a member's late day lifts a day's penalty from that
  member alone. It counts whether or not the other members spend theirs.
- Only the student and every adviser may see a private extension. A student's total and late days
  would give one away, so tutors can't see those either, and an adviser collects the final marks.
  Tutors do see each student's allowance, so extra late days aren't a private way to help someone.
- The administrator can't see extensions, but is trusted: they hand out the invitation codes, so
  they could make an adviser's account or take over a student's.
- A student has five late days, unless the administrator gives them another number.
- There's no rollover, so a student's account is one year's allowance. A student who repeats the
  year needs a new account.
- A late day lifts the last day's penalty, as if the deadline had moved. So under `[10, 0]`, one
  late day saves nothing on work that's two days late.
- The clock stops for the whole of each closed day, and the time that's left is rounded up to whole
  days. So with a deadline of 16:00, the rest of that day is late even if the next day is closed.
  Weekends count unless they're recorded as closed.
- A deadline that runs to the end of its day is still stored, shown and ordered as it was entered,
  and a quote's two hand-in times are worked out from the time that was entered.
- Only marked work gets late days, though a forecast counts all of its work as marked. They move
  again whenever anything changes, so none is ever final.
- Of the placements with the highest total, the one that spends the fewest days is used. If that
  still ties, the work that was due first gets as many of the days as it can, then the next, and so
  on. That's by the student's own deadlines, with their extensions. Of two projects that are due at
  the same time, the one that was entered first counts as due first.
- Work that's never handed in has no mark, and adds nothing to the total or to `weight_marked`.
- Weights needn't add up to 100, since students may take different projects.
- A student sees a mark as soon as it's entered.
- A tutor's mark needs a hand-in time, and a tutor's hand-in time can't be in the future. A closure
  can. In a plan, either may be given without the other, and the time may be past or future.
- A student has at most one piece of work in each project.
- A clock change makes nobody later or earlier, since every day on the school's clock is 24 hours.
  When the clocks go back, the two passes through the repeated hour aren't told apart, and a hand-in
  time in it is accepted from the first time that the clock shows it.
- An extension is in calendar days, so a closure inside it doesn't lengthen it. It can be granted
  before the student has work for the project, and it moves with the project's deadline.
- A project can't be deleted while it has work, nor a workshop while a project needs it. Deleting a
  project deletes its plan entries without a word, and deleting a workshop deletes its closures.
- A deleted project's last title is stored for good, whether or not it had extensions. It's only
  shown in a list of extensions.
- What a tutor enters overrides a plan's entry, but never alters it.
- A plan's 200 projects are counted apart from the student's work, so a forecast may have 400. A
  full plan refuses another project with 409, but its entries can still be replaced.
- A plan is listed in the order that its projects were entered, with null for what an entry leaves
  out. Saving or removing an entry gets 204, and removing one that isn't there gets 404.
- A planned time that has passed gives way to now, and not to the deadline, even if that's still to
  come. One that's exactly now hasn't passed.
- `free_until` is exact to the millisecond, and runs on through closed days. It's in the past if a
  tutor has entered a hand-in whose free time has since run out.
- A page of the overdue list carries on after the last item of the page before, even if that item has
  since left the list. As in other lists, a `?from=` that isn't one of its own gets the first page.
- A person's name and role never change. Names, and workshops' names, are unique whatever their case.
- An administrator leaves only by being shut out at a start. No request removes one or resets their
  password. If shutting them out can't be saved, the start fails and nothing is served.
- A shut-out administrator's name never makes an administrator again, but a student or a member of
  staff can be invited by it.
- An `ADMIN_NAME` that isn't UTF-8 gives no working administrator, since nobody can log in by it.
- Zones are compared by name, so going from `Asia/Calcutta` to `Asia/Kolkata` warns of a change. The
  UTC that a start falls back on isn't remembered.
- If the remembered zone isn't one that this build knows, a start with no `SCHOOL_ZONE` fails.
