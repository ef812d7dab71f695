# Reviews

## 2027-01-08, of ddbf763

**No bug found.** I read all of the service's code, and tried these over HTTP, on Postgres:

- The README's example, and about 19,000 random edits, copies, reviews and reports, including new
  floors with buttons. What was accepted, the tables, the differences and the work all agreed with a
  model that I wrote separately.
- The edges of buttons, heights and notes, odd Unicode in labels, nulls, unknown and repeated fields,
  bad queries, and paging.
- A stranger and each role on 20 routes, and retries under one key, also at once.
- Races for one button, for the last floors, for a verdict and for a controller, and two admins
  revoking each other.
- Killing the server amid 120 insertions and reports. After retries, each was saved whole, and once.
- The largest building, with the longest labels, and then with 600 removed cars still in its work.
  The slowest request that I timed there took about 2 s.

### For the owner to decide

README.md or NOTES.md names each of these gaps. I tried them, and they could hurt a user.

1. **`GET /work` is slow after many approvals that need no visit.** I installed 1,000 buildings of 30
   floors and 8 cars, and five of the largest, and approved each again unchanged. A page then took
   about 11 s, on every call. Of 16 callers at once, 12 got 504, and an engineer waited 22 s for a small
   draft. With 4,000 such buildings, one caller waited 29 s of the 30 allowed. Only a report ends a
   building's share of this, and nothing sends an installer to make one.
2. **An installer can still be told `unchanged` of a car that's due.** Install revision 1, insert a
   floor in revision 2, and approve that and an identical revision 3. `/tables` says `unchanged`, and
   the building's work says `changed`. Only the README warns against going by the first.
3. **A retry of a large copy doesn't get its id.** Copying a tower of 75 floors and 40 cars, with a new
   cellar, has a reply of over 1 MiB, so the retry gets 409 `already_done`. The engineer has to find
   the copy by a name that needn't be unique, and never sees its differences from the original.
4. **A floor's label can look blank, or like another's.** One building took `-1` with a hyphen, with a
   non-breaking hyphen and with a minus sign, as pasting from a document might give. It also took a
   blank braille cell.
5. **A saved plan that repeats a label or a car's name reaches installers.** I put both in the
   database, and the plan was submitted, approved and served with no warning. No edit makes one.
6. **An admin can approve their own plan,** by issuing an engineer's token and a reviewer's. The
   revision names only those two accounts.

## 2027-01-08, of 6c92d88

**No bug found.** I read the service's code, and tried over HTTP what the review above didn't:

- Four servers starting at once on one empty schema, with retries, pages and ended tokens passing
  between servers.
- Twelve engineers, reviewers and installers at once on two servers, whose connections to Postgres
  were cut about 3,100 times. After retries, each accepted floor, revision, verdict and report was
  saved once. All 2,541 replies of a building's work agreed with the revisions' tables, and in the end
  `GET /work` agreed with each building's work.
- Upgrading from the first release (6656c26), running it beside this one, and going back.
- Callers that stall or hang up, a key used again for another building or account, and 70 edits at
  once to a building of the largest size. The 27 that ran out of time got 503, and weren't saved.
- Labels that look like JSON or SQL, odd ids in paths, an empty plan, and going back to an older
  revision in a controller.
- The largest building with each car on a different revision (1.2 s for its work), a copy that replaces
  249 of its floors (0.6 s), and a smaller building with 3,000 revisions and reports (0.01 s a read).

### For the owner to decide

These go on from the six above. README.md or NOTES.md gives the rules behind 7 and 8, and neither
mentions 9.

7. **Until a building's first report, nothing is urgent, and a removed car isn't listed.** Approve
   revision 1 with two cars, as for a building that's already in use. In revision 2, remove car 2, move
   car 1's emergency return, and remove the floor where both returned. The work has just car 1, as
   `added` and not urgent. Once revision 1 is reported, it has both, and both are urgent.
8. **Deleting a car and entering it again hides that it's urgent.** An installed car returns to floor 1.
   If an engineer moves that return and removes the door, it's urgent. If they delete the car and add it
   under the same name without that door, the work has one `removed` and one `added`, and neither is.
9. **An unknown query parameter is ignored, and so is a body on a route that takes none,** though an
   unknown field in any other body gets 400. Each of these mistakes was accepted:
   - `DELETE /floors/3?car=1` removed the floor for both cars, with their buttons and parking there.
   - `POST /copies?revision=1` copied the draft, and its reply doesn't say which was copied.
   - `PUT /cars/1/landings/1/rear` with `{"button": 9}` added the door, and no button.
