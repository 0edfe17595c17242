# Notes

## Open questions about the spec

1. **Does a group's lateness need every member's days?** Taken as no. The group shares one hand-in
   and one mark, and a member's late day lifts a day's penalty from that member alone. If a late day
   should only count when every member spends one, one student's best placement would depend on the
   others'.
2. **Who may see a private extension?** Taken as the student and every adviser. A student's total
   and late days would give an extension away, so tutors can't see those either, and final marks
   have to be collected by an adviser.
3. **How is part of a day counted?** The clock stops for the whole of each closed day, and the time
   that's left is rounded up to whole days. So with a deadline of 16:00, the rest of that day is
   late even if the next day is closed. Weekends count unless they're recorded as closed.
4. **How many days is a handful?** Five, unless the administrator gives a student another number.
5. **When does the year end?** The spec has no rollover, so a student's account is one year's
   allowance. A student who repeats the year needs a new account.

## Rules that must always hold

1. No other placement of my late days gives me a higher total on my marks so far.
2. A day when a workshop that I needed was closed never counts as late.
3. I only ever spend my own late days, whole, and no more than I have. Nothing that a teammate has or
   spends changes my marks.
4. The price that I'm told for another day is what that day really takes off my total.
5. Nobody but me and the advisers can tell that I have an extension, and no other student sees my
   marks.
6. Only tutors change projects, hand-ins and marks, only technicians record closures, and only
   advisers grant extensions.
