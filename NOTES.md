# Notes

## Open questions
The brief leaves these open. Each says what the service does until the owner decides otherwise.

- **What is a tower?** Here it's a building of its own. Copying one makes a new building, which may
  gain and lose floors on the way. Towers that share a podium share nothing once they're copied.
- **What happens to a button or a parking floor whose landing is removed?** The button is removed
  and the parking floor is cleared, and the reply lists both. Neither is moved to a nearby floor,
  since nobody chose that. The alternative is to refuse, as for an emergency return.
- **Which revision is "the last approved one"?** The latest that was approved before the one being
  read. An installer who skipped some can ask for the differences from an earlier one. One who
  doesn't is told `unchanged` of a car that changed in a skipped revision, and isn't told of a car
  that was removed there. The alternative is to record which revision each car has installed.
- **Do controllers count stops from 0 or from 1?** Here the lowest stop is 1, and a floor with a
  front and a rear door is one stop.
- **Is the admin trusted with approvals?** An admin can issue a token for any account, so one person
  could both submit and approve under others' names. The alternative is that people sign in themselves.
- **May installers see a building that has nothing approved?** They see its name, and no more. The
  alternative is to leave it out of their list.
- **Which characters can a controller show?** Here a label may be in any script, so a Latin and a
  Cyrillic K are two labels, and a blank braille cell counts as visible. The alternative is a fixed alphabet.
- **Should a saved plan that repeats a label or a car's name be refused?** No edit makes one, but one
  that's in the database can still be read, submitted and approved. Refusing to read it would leave
  installers without tables, and engineers with no way to mend it.

## Rules that must always hold
1. A car's stops are numbered 1, 2, 3… from its lowest floor up, whatever the labels say.
2. Inserting or relabeling a floor never changes where a button takes me, where the car parks, or
   where it returns in an emergency.
3. No setting points at a landing that its car doesn't serve.
4. A car always has an emergency return. That landing can't be removed until an engineer has named
   another that the car serves.
5. An installer only gets tables that a reviewer approved, and what was approved never changes.
6. The differences leave out nothing that changed, and list nothing that didn't.
7. An edit is saved whole or not at all, and engineers who work at once don't lose each other's work.
8. Once the admin is told that a token is revoked or replaced, nothing more is saved with it.

## Other rules
- A building's floor labels are unique, and so are its cars' names, ignoring case, invisible
  characters, spaces at the ends, and the kind and number of spaces between words. Buildings' names
  needn't be.
- While a saved plan repeats a label, no floor can be inserted, and an update of its floors or a copy
  has to make the labels differ.
- No two floors have the same height, and a change of height can't take a floor past another.
- The id of a removed floor or car is never used again. A copied tower starts with the original's ids.
- A new floor gets no buttons, and a car with no door there keeps its stop numbers.
- Several buttons may lead to one landing, and a landing may have none.
- A parking floor lasts until the car's last door on that floor is removed.
- A whole car can be removed, along with its emergency return.
- A building has one pending revision at most. Submitting another supersedes it, and a verdict is final.
- A copied tower has no revisions, so installers get nothing for it until one is approved.
- An account has one role, which never changes, and applies to every building.
- An account's writes take turns, even in different buildings. Ending its token waits for those that
  are ahead, and a read that had already arrived may still be answered.
- Buildings, revisions and accounts are never deleted.
