# Notes

## Open questions
None.

## Rules that must always hold
1. A car's stops are numbered 1, 2, 3… from its lowest floor up, whatever the labels say.
2. Inserting or relabeling a floor never changes where a button takes me, where the car parks, or
   where it returns in an emergency.
3. No setting points at a landing that its car doesn't serve.
4. A car always has an emergency return. That landing can't be removed until an engineer has named
   another that the car serves.
5. An installer only gets tables that a reviewer approved, and what was approved never changes.
6. The differences leave out nothing that changed, and list nothing that didn't.
7. An edit is saved whole or not at all, and engineers who work at once don't lose each other's work.
8. Once the admin is told that a token is revoked or replaced, nothing more is saved with it.
9. Making the changes that a building's work lists for a car, to the table that its controller holds,
   gives exactly its latest approved table, however many revisions were skipped.
10. What a controller holds changes only by an accepted report that names it, and is always an
    approved revision or nothing.
11. Reports are never changed or lost, and each starts from what the car's previous report left, even
    when installers report at once.
12. When an insertion or a copy is accepted, each button that it asked for leads to the door that it
    was given with.
13. A floor, its doors and its buttons are saved together or not at all.
14. A new floor never takes over a button that's in use. It gets 409 `button_taken`.
15. A request with a parameter or a body that its route doesn't take changes nothing.
16. `GET /work` always agrees with each building's own work, even when an approval and a report arrive
    at once, and on data that an older release saved.
17. Every plan that an older release could read can still be read.
18. A request that's too large changes nothing, and is never answered as a failure of the service.

## Other rules
- A tower is a building of its own. Copying one makes a new building, which may gain and lose floors
  on the way. Towers that share a podium share nothing once they're copied.
- When a landing is removed, its buttons are removed too, and the reply lists them, along with a
  parking floor that was cleared. Neither is moved to a nearby floor.
- The tables compare with the latest revision that was approved before the one being read, whatever
  the controllers hold. Only the work compares with those.
- A floor with a front and a rear door is one stop.
- The admin is trusted, and can issue a token for any account.
- Installers see the name of a building that has nothing approved, and no more.
- A label may be in any script, and a blank braille cell counts as visible.
- A saved plan that repeats a label or a car's name can still be read, submitted and approved, though
  no edit makes one.
- A building's floor labels are unique, and so are its cars' names, ignoring case, invisible
  characters, the kind of dash, spaces at the ends, and the kind and number of spaces between words.
  Buildings' names needn't be.
- While a saved plan repeats a label, no floor can be inserted, and an update of its floors or a copy
  has to make the labels differ.
- No two floors have the same height, and a change of height can't take a floor past another.
- The id of a removed floor or car is never used again. A copied tower starts with the original's ids.
- A new floor gets just the buttons that its doors name, and a car with no door there keeps its stop
  numbers.
- In a copy, a new floor may use a button number that a removed floor freed, but not one that another
  new floor gave to the same car.
- A new floor is refused for `button_repeated` before its other faults, and `button_taken` after them.
- A refusal gives labels and names as they're saved, so for a copy, as the draft or the revision that
  was copied has them, even if the copy would change them. It gives no id for a floor that the copy
  would add.
- Several buttons may lead to one landing, and a landing may have none.
- A parking floor lasts until the car's last door on that floor is removed.
- A whole car can be removed, along with its emergency return.
- A building has one pending revision at most. Submitting another supersedes it, and a verdict is final.
- A copied tower has no revisions, so installers get nothing for it until one is approved.
- Controllers start empty, also in a copied tower, and in a building from before reports were kept.
- A report for an unknown building gets `not_approved`, and its work gets `nothing_approved`.
- A car whose emergency return has only a new height or stop number is due, but isn't urgent.
- A `from` that's null counts as left out, and the log leaves it out.
- On a route that takes no body, `{}` may have JSON's whitespace in or around it.
- A building's approvals and reports take turns, and each waits for its work to be counted.
- An account has one role, which never changes, and applies to every building.
- An account's writes take turns, even in different buildings. Ending its token waits for those that
  are ahead, and a read that had already arrived may still be answered.
- Buildings, revisions and accounts are never deleted.
