# Elevator floor configuration

This service prepares the settings of elevator controllers for buildings whose plans keep changing.
When a floor is inserted, removed or relabeled, it renumbers each car's stops, and keeps every
button, parking floor and emergency return pointing at the right landing. It speaks JSON over HTTP,
and keeps its data in Postgres.

A change passes through three kinds of people, whose accounts an admin makes.

1. An **engineer** edits a building's **draft**, which has its floors and its cars, and submits that
   as a numbered **revision**.
2. A **reviewer** approves or rejects the revision. An approved one gives each car a **table**,
   which lists the stops and settings that go in its controller.
3. An **installer** reads the building's **work**, which compares each car's latest approved table
   with the one that its controller holds. After every visit they send a **report** of what they
   installed.

A **landing** is one side of one floor, such as `{"floor": 2, "side": "rear"}`. Settings name floors
by their permanent ids, and stop numbers are worked out from the heights for each table.

## Running it

The service needs Postgres 14 or later, and sets up its own database tables. The admin's token has
to have at least 16 bytes.

    export ADMIN_TOKEN=$(openssl rand -hex 16)
    stet run

That builds it and serves http://127.0.0.1:8080, on a development database. Elsewhere, also set
`DATABASE_URL`, and if need be `HOST`, `PORT` and `HOSTS`, the names that it answers to. Any number
of copies can share a database.

In a second shell with the same `ADMIN_TOKEN`, this approves and installs a building, and then adds
a mezzanine with a button. It expects an empty database.

```sh
get() { curl -s "127.0.0.1:8080$2" -H "Authorization: Bearer $1" -w '\n'; }
post() { curl -s "127.0.0.1:8080$2" -H "Authorization: Bearer $1" -w '\n' --json "$3"; }

post $ADMIN_TOKEN /accounts '{"name": "Aino", "role": "engineer"}'
post $ADMIN_TOKEN /accounts '{"name": "Riitta", "role": "reviewer"}'
post $ADMIN_TOKEN /accounts '{"name": "Ilkka", "role": "installer"}'
aino=$(post $ADMIN_TOKEN /accounts/2/token '' | cut -d'"' -f4)
riitta=$(post $ADMIN_TOKEN /accounts/3/token '' | cut -d'"' -f4)
ilkka=$(post $ADMIN_TOKEN /accounts/4/token '' | cut -d'"' -f4)

post $aino /buildings '{"name": "Itätorni"}'
post $aino /buildings/1/floors '{"label": "Aula", "height_mm": 0}'
post $aino /buildings/1/floors '{"label": "2", "height_mm": 6000}'
post $aino /buildings/1/cars '{
  "name": "A",
  "landings": [{"floor": 1, "side": "front"}, {"floor": 2, "side": "front"}],
  "buttons": [{"number": 1, "landing": {"floor": 2, "side": "front"}}],
  "parking_floor": 2,
  "emergency_return": {"floor": 1, "side": "front"}}'
post $aino /buildings/1/revisions '{"note": "First plan"}'
post $riitta /buildings/1/revisions/1/review '{"verdict": "approve"}'
post $ilkka /buildings/1/installations '{"revision": 1, "cars": [{"car": 1}]}'

post $aino /buildings/1/floors '{
  "label": "M",
  "height_mm": 3000,
  "doors": [{"car": 1, "side": "rear", "button": 2}]}'
post $aino /buildings/1/revisions '{"note": "Mezzanine"}'
post $riitta /buildings/1/revisions/2/review '{"verdict": "approve"}'
get $ilkka /buildings/1/work
```

The last reply shows, among its differences, the new button, and that the car parks at the same
floor under a new number:

    {"after":{"number":2,"destination":{"stop":2,"floor":3,"label":"M","side":"rear"}}}
    "parking":{"before":{"stop":2,"floor":2,"label":"2"},"after":{"stop":3,"floor":2,"label":"2"}}

## Routes

Each route takes a bearer token, apart from `GET /healthz`, which doesn't ask the database. A `?`
marks a field that may be left out.

| Route | Who | Body |
|-|-|-|
| `GET`, `POST /accounts` | admin | `name`, `role` (`engineer`, `reviewer`, `installer` or `admin`) |
| `POST`, `DELETE /accounts/:id/token` | admin | |
| `GET /buildings`, `/work` | anyone | |
| `POST /buildings`, `PATCH /buildings/:id` | engineer | `name` |

The rest are under `/buildings/:id`.

| Route | Who | Body |
|-|-|-|
| `POST /floors` | engineer | `label`, `height_mm`, `doors?` (each a `car`, a `side` and `button?`) |
| `PATCH /floors` | engineer | `floors` (each an `id`, `label?` and `height_mm?`), applied together |
| `DELETE /floors/:floor` | engineer | |
| `POST /cars` | engineer | `name`, `landings`, `emergency_return`, `buttons?`, `parking_floor?` |
| `PATCH /cars/:car` | engineer | `name?`, `emergency_return?`, `parking_floor?` (null clears it) |
| `DELETE /cars/:car` | engineer | |
| `PUT`, `DELETE /cars/:car/landings/:floor/:side` | engineer | |
| `PUT`, `DELETE /cars/:car/buttons/:number` | engineer | a landing, for `PUT` |
| `POST /copies` | engineer | `name`, `revision?` (or else the draft), `remove_floors?` (ids), `update_floors?` and `insert_floors?` (lists, as for `/floors`), applied in that order |
| `POST /revisions` | engineer | `note?` |
| `POST /revisions/:number/review` | reviewer | `verdict` (`approve` or `reject`), `comment?` |
| `GET /revisions` | engineer, reviewer | |
| `GET /draft`, `/revisions/:number/plan` | engineer, reviewer | |
| `GET /draft/tables`, `/revisions/:number/tables` | engineer, reviewer | |
| `GET /tables`, of the latest approved revision | anyone | |
| `GET /work`, `/installations` | anyone | |
| `POST /installations` | installer | `revision`, `cars` (each a `car` and `from?`), `note?` |

### Floors, cars and copies

A new floor's door may have a `button`, and that car's button then leads to it. List a door twice to
give it two. A number that's given twice for one car on a floor gets 400 `button_repeated`. One that
the car already uses gets 409 `button_taken`, since inserting a floor never redirects a button. The
same goes for a copy's `insert_floors`.

Floors' labels and cars' names can't repeat in a building. In comparing them, the hyphen, U+2010 to
U+2015 and the minus sign U+2212 count as one character. Each is kept and shown as it was typed.

A removed door takes its buttons with it, and a car's last door on a floor takes its parking there
too. Neither is moved to a nearby floor. An edit or a copy replies with the `id` of what it added, if
anything, and the differences of each car that it affected, including any setting that was dropped.

### Tables

The three `/tables` routes give each car's table, its `status` (`added`, `changed`, `unchanged` or
`removed`) and its `differences`. Those are from the last revision that was approved before the plan
being read, and come as pairs of `before` and `after`. What's new has no `before`, and what's gone
has no `after`. `?car=2` picks one car, and `?since=1` compares with an older approved revision.

### Work

`GET /buildings/:id/work` gives the building's latest approved `revision`, and its `cars` in order
of id. It lists each car that's in that revision or whose controller isn't empty, and `?car=2` picks
one. They're shown as in the tables, but compared with the revision that's `installed`, which an
empty controller leaves out. A car is due unless it's `unchanged`.

A car is `urgent` if its controller's emergency return is a landing that it no longer serves, and
not if that only has a new height or stop number. A removed car is `urgent` if its controller's
emergency floor is gone, or if the latest approved revision has a car with the name that the
controller holds, and that car doesn't serve the controller's emergency landing. Names compare as
they do for uniqueness, and the two cars stay separate entries.

`GET /work` lists the buildings that have a car due, each with its `id`, `name`, `revision`,
`cars_due` and `cars_urgent`. It reads no plan, since each approval and report saves its building's
counts. Before the service serves, it counts any building that an older release left, so the first
start after an upgrade takes longer. If an older release approves or reports on the same database
after that, the answer is still right, but it's slower until this one is next started.

### Reports

A report, sent to `POST /installations`, says that each named controller now holds `revision`, or is
empty if that revision lacks its car. Any approved revision will do. `from` is the revision that the
controller held before. The service takes each controller to be empty until a report names it, even
in a building that's already in use, and `from` is left out for an empty one. So a controller's
first report has no `from`, and may be of an older revision that it already holds.

The reply has the report's `number`. A report is saved whole, or refused by the first of these:

1. It gets 400 if it's malformed, or names no car or one twice.
2. It gets 404 `not_approved` if the building has no such approved revision.
3. It gets 404 `unknown_car` if a car isn't in the revision and its controller is empty.
4. It gets 409 `stale_sheet` if a `from` disagrees with the record. Get the work again if that
   happens.

`GET /installations` has the newest report first, each with its `number`, `revision`, `cars`,
`note`, `installed_by` and `installed_at`. `?car=2` keeps those that name that car.

### Refusals

A refusal has an `error` in words. If a rule refused the request, it has a `code` too, such as
`emergency_return`. The refusal of an edit or a copy gives a floor or a car that exists as
`floor "1" (id 2)` or `car "A" (id 1)`. Any other id is given as in `floor with id 9`.

Input that a route doesn't take gets 400, after any 401 or 403, and nothing is saved. That's a query
parameter that isn't given here, which the refusal names as its `field`, or an unknown field in a
body. A route with no body accepts just an empty one or `{}`. `/healthz` ignores both.

### Retries and pages

A write that's retried with the same `Idempotency-Key` header within a day is done once, and the
retry gets the first reply. The exception is asking for a token, which always makes a new one.

A list comes in pages. Pass its `next` as `?after=`, and `?limit=` for fewer than 100 items.

### Limits

A building has at most 250 floors and 150 cars, and a car's buttons are numbered from 1 to 500.
Heights are within 5 km of zero. A label has at most 16 characters, a name 100, and a note or a
comment 2,000.

A body of more than 1 MiB (1,048,576 bytes) gets 413, with the `error` "the request is too large",
after any 401 or 403. Nothing is saved, and its `Idempotency-Key` can still be used for a smaller
one.

## Known gaps

- **Installers should go by the work, and not by `/tables`.** The tables compare with the last
  approved revision, whatever the controllers hold, so they miss what changed in one that was never
  installed.
- **The service knows only what installers report,** since it can't see a controller. Until a
  building's first report, no car is urgent and no removed car is listed. A car that's removed and
  entered again under another name isn't recognized as the same car.
- **A retry gets 409 `already_done` if the first reply was over 1 MiB,** as a large copy's may be.
  The write was done, but the retry doesn't show its `id` or its differences.
- **Look-alikes other than dashes aren't caught,** such as a Latin and a Cyrillic K.
- **A saved plan that repeats a label or a car's name** can still be read, submitted and approved,
  though no edit makes one.
- **The admin is trusted.** They can issue a token for any account, and so could submit a plan as an
  engineer and approve it as a reviewer.

## What's checked, and how

NOTES.md lists the rules that must always hold, and some smaller ones that aren't given above.

### Proved

These hold for every plan, in every call that doesn't panic.

- **Tables.** A car's table has just the floors where it has a door, numbered 1, 2, 3… by height.
  Each button, parking floor and emergency return is at a place that its car serves, and the table
  lists it once, with that floor's stop number and label.
- **Destinations.** After a floor is inserted or relabeled, each of those settings leads to the same
  height and side as before.
- **Inserting a floor** adds that floor and the doors and buttons that were asked for, and nothing
  else. Each new button leads to the door that it was given with.
- **Relabeling or moving floors** changes just the labels and heights that were given, and neither
  the floors' order nor any car.
- **Removing a floor** works exactly when no car returns to it in an emergency. It takes just that
  floor, its doors and the settings that pointed at it.
- **An edit to a car** takes effect and changes nothing else, except that a removed door takes its
  buttons, and a floor's last door takes the parking too. Removing the emergency door is refused.
  Adding, editing or removing a car leaves the floors and the other cars as they were.
- **Ids.** A new floor or car never gets the id of one that was removed.
- **Names.** No edit repeats a floor's label or a car's name. Which spellings count as the same is
  only tested.
- **Refusals.** A refused edit changes nothing. A well-formed one is refused only if it:
  - names a floor, car, door or button that isn't there
  - updates a floor twice, or gives a new floor a button that's repeated or in use
  - would leave a label, a car's name or a height repeated, or move a floor past another
  - would point a setting where its car doesn't go, or remove an emergency return's landing
  - would make too many floors or cars. That the limits are 250 and 150 is only tested.
- **A copied tower** has the floors that were kept, as they were updated, the new ones with their
  doors and buttons, and no others. It has the same cars, with the same doors and settings apart
  from those on a removed or a new floor. A copy that removes an emergency return is refused. One
  that only updates floors is accepted just when that update would be. That other sound copies are
  accepted is only tested.
- **Differences.** A car's status is right, and its differences have each name, stop, button,
  parking floor and emergency return that changed, once, with its own `before` and `after`, and
  nothing else. They're empty exactly when it's `unchanged`. A reply of tables has those for just
  the cars that were asked for, once each.
- **Work.** Given the latest plan and the tables that the controllers hold, the work has just the
  right cars, each with a true status, differences and `urgent`, and the full list is in order of
  id. Making a car's changes to the table that it holds gives just the rows and settings of the
  latest. The cars that are due and urgent are counted rightly, and an urgent car is always due.
  Which spellings count as a removed car's name is only tested.
- **Reports.** Given an approved plan and what the controllers hold, a well-formed report is
  accepted just when each `from` is right, and each car is in that plan or has a controller that
  isn't empty. Any other car is refused ahead of a wrong `from`. A report moves just the named
  controllers, from what they held to the revision, or to empty if that lacks the car.
- **Saving.** A plan's JSON reads back as the same plan.

The proofs don't cover these steps, which are only tested:

- **Loading and saving** anything in Postgres, which includes finding what the controllers hold.
- **Turning a request into edits.** Adding a car with its buttons and parking takes several, and so
  does changing several of its settings. So it isn't proved that a request does all or nothing.
- **What `GET /work` shows,** both the buildings and their counts, which were saved earlier.
- **Writing replies:** the JSON, a refusal's `code` and words, the plan shown for a draft or a
  revision, and that an edit or a copy replies with its own differences.

### Checked by the compiler, or at run time

- The compiler lets only the functions that src/main.stet lists write to the service's tables.
- A saved plan is checked whenever it's read, for floors out of order and settings that point
  nowhere. Repeated labels and names aren't looked for then.
- The database refuses to delete or renumber a revision, to change its building, its plan or its
  verdict, to let its own engineer review it, and to have two pending in a building.
- It also refuses to change or delete a report's rows, to save a report of a revision that isn't
  approved, and to save one that doesn't start from what each car's previous report left.

### Only tested

- Work on one building leaves the others alone, and an installer gets the right revision, compared
  with the right one. Random edits, reviews and reports on several buildings are compared with a
  plain list of them.
- Each route makes the right edit, and admits only its own roles.
- Every route refuses a parameter or a body that it doesn't take, and then saves nothing.
- Every route but `/healthz` reads a body of 1 MiB. It gives 413 for a larger one, whether that's
  sent whole, sent in chunks or only announced, and then saves nothing.
- No reply to an installer depends on a draft, or on a revision that isn't approved. They do see
  every building's current name.
- No route saves anything for a token that was revoked or replaced while its request was under way.
- `GET /work` agrees with each building's work, also after races and upgrades.
- Generated requests to every route cause no panic.
- Nothing is lost, half saved or done twice in races, retries and crashes.

Random edits and random copies are also compared with simple models. slow/largest.py tries the
largest building, and slow/all_work.py checks that a page of `GET /work` takes under half a second
among 1,005 buildings. Both are run by hand.
