# Notes

## Open questions
None.

## Rules that must always hold
1. A car's stops are numbered 1, 2, 3… from its lowest floor up, whatever the labels say.
2. Inserting or relabeling a floor never changes where a button takes me, where the car parks, or
   where it returns in an emergency.
3. No setting points at a landing that its car doesn't serve.
4. A car always has an emergency return. That landing can't be removed until an engineer has named
   another that the car serves.
5. An installer only gets tables that a reviewer approved, and what was approved never changes.
6. The differences leave out nothing that changed, and list nothing that didn't.
7. An edit, such as a floor with its doors and buttons, is saved whole or not at all, and engineers
   who work at once don't lose each other's work.
8. Once the admin is told that a token is revoked or replaced, nothing more is saved with it.
9. Making the changes that a building's work lists for a car, to the table that its controller
   holds, gives exactly its latest approved table, however many revisions were skipped.
10. A controller holds an approved revision or nothing, and that changes only by an accepted report
    that names it. Reports are never changed or lost, and each starts from what the car's previous
    report left, even when installers report at once.
11. Each button that an accepted insertion or copy asked for leads to the door that it was given
    with, and none takes over a button that's in use.
12. A request that's too large, or has a parameter or a body that its route doesn't take, changes
    nothing. One that's too large is never answered as a failure of the service.
13. `GET /work` always agrees with each building's own work, even when an approval and a report
    arrive at once, and on data that an older release saved.
14. Every plan that an older release could read can still be read.

## Other rules

### Floors and cars
- No two floors have the same height, and a change of height can't take a floor past another.
- A floor with a front and a rear door is one stop.
- Several buttons may lead to one landing, and a landing may have none.
- A whole car can be removed, along with its emergency return.
- A new floor is refused for `button_repeated` before its other faults, and `button_taken` after
  them.

### Labels and names
- A label may be in any script, and a blank braille cell counts as visible.
- Labels and cars' names are compared ignoring case, invisible characters, spaces at the ends, and
  the kind and number of spaces between words. Buildings' names needn't be unique.
- While a saved plan repeats a label, no floor can be inserted, and an update of its floors or a
  copy has to make the labels differ.

### Copies
- A tower is a building of its own, and a copy shares nothing with the original, not even a podium.
  It starts with the original's floor and car ids, with empty controllers, and with no revisions, so
  installers get nothing for it until one is approved.
- In a copy, a new floor may use a button number that a removed floor freed, but not one that
  another new floor gave to the same car.
- A refusal gives labels and names as they're saved, so for a copy, as the draft or the revision
  that was copied has them, even if the copy would change them. It gives no id for a floor that the
  copy would add.

### Revisions and reports
- Submitting a revision supersedes one that's still pending.
- A report for an unknown building gets `not_approved`, and its work gets `nothing_approved`.
- A `from` that's null counts as left out, and the log leaves it out.
- A building's approvals and reports take turns, and each waits for its work to be counted.

### Accounts and requests
- An account has one role, which never changes, and applies to every building.
- An account's writes take turns, even in different buildings. Ending its token waits for those that
  are ahead, and a read that had already arrived may still be answered.
- Buildings and accounts are never deleted.
- On a route that takes no body, `{}` may have JSON's whitespace in or around it.
