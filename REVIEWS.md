# Reviews

## 2027-01-08, of ddbf763

**No bug found.** I read all of the service's code, and tried these over HTTP, on Postgres:

- The README's example, and about 19,000 random edits, copies, reviews and reports, including new
  floors with buttons. What was accepted, the tables, the differences and the work all agreed with a
  model that I wrote separately.
- The edges of buttons, heights and notes, odd Unicode in labels, nulls, unknown and repeated fields,
  bad queries, and paging.
- A stranger and each role on 20 routes, and retries under one key, also at once.
- Races for one button, for the last floors, for a verdict and for a controller, and two admins
  revoking each other.
- Killing the server amid 120 insertions and reports. After retries, each was saved whole, and once.
- The largest building, with the longest labels, and then with 600 removed cars still in its work.
  The slowest request that I timed there took about 2 s.

### For the owner to decide

README.md or NOTES.md names each of these gaps. I tried them, and they could hurt a user.

1. **`GET /work` is slow after many approvals that need no visit.** I installed 1,000 buildings of 30
   floors and 8 cars, and five of the largest, and approved each again unchanged. A page then took
   about 11 s, on every call. Of 16 callers at once, 12 got 504, and an engineer waited 22 s for a small
   draft. With 4,000 such buildings, one caller waited 29 s of the 30 allowed. Only a report ends a
   building's share of this, and nothing sends an installer to make one.
2. **An installer can still be told `unchanged` of a car that's due.** Install revision 1, insert a
   floor in revision 2, and approve that and an identical revision 3. `/tables` says `unchanged`, and
   the building's work says `changed`. Only the README warns against going by the first.
3. **A retry of a large copy doesn't get its id.** Copying a tower of 75 floors and 40 cars, with a new
   cellar, has a reply of over 1 MiB, so the retry gets 409 `already_done`. The engineer has to find
   the copy by a name that needn't be unique, and never sees its differences from the original.
4. **A floor's label can look blank, or like another's.** One building took `-1` with a hyphen, with a
   non-breaking hyphen and with a minus sign, as pasting from a document might give. It also took a
   blank braille cell.
5. **A saved plan that repeats a label or a car's name reaches installers.** I put both in the
   database, and the plan was submitted, approved and served with no warning. No edit makes one.
6. **An admin can approve their own plan,** by issuing an engineer's token and a reviewer's. The
   revision names only those two accounts.
