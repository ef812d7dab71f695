#!/usr/bin/env python3
"""Takes the largest building that the limits allow through the built server's routes.

It needs PROGRAM, a free PORT, and an empty database in DATABASE_URL.
"""
import sys
from pathlib import Path

sys.path.insert(0, str(Path(__file__).resolve().parent.parent / "test"))
from support.service import call, hire, running_server, slowest

FLOORS, CARS, SIDES = 250, 150, ["front", "rear"]


def longest_label(number):
    return str(number).rjust(16, "𐍈")


def build_tower(engineer):
    call(engineer, "POST", "/buildings", {"name": "Torni"}, 201)
    for floor in range(1, FLOORS + 2):
        body = {"label": longest_label(floor), "height_mm": floor * 4000}
        call(engineer, "POST", "/buildings/1/floors", body, 201 if floor <= FLOORS else 409)

    add_cars(engineer, range(1, FLOORS + 1))


def add_cars(engineer, floors):
    landings = [{"floor": floor, "side": side} for floor in floors for side in SIDES]
    for car in range(1, CARS + 2):
        body = {
            "name": str(car).rjust(100, "ä"),
            "landings": landings,
            "buttons": [{"number": at + 1, "landing": to} for at, to in enumerate(landings)],
            "parking_floor": FLOORS,
            "emergency_return": landings[-1],
        }
        call(engineer, "POST", "/buildings/1/cars", body, 201 if car <= CARS else 409)


def change_every_row(engineer):
    call(engineer, "DELETE", "/buildings/1/floors/1")
    call(engineer, "DELETE", "/buildings/1/floors/2")
    doors = [{"car": car, "side": side} for car in range(1, CARS + 1) for side in SIDES]
    cellar = {"label": "K", "height_mm": 0, "doors": doors}
    call(engineer, "POST", "/buildings/1/floors", cellar, 201)
    labels = [{"id": floor, "label": longest_label(floor + 1)} for floor in range(3, FLOORS + 1)]
    call(engineer, "POST", "/buildings/1/copies", {"name": "Twin", "update_floors": labels}, 201)
    call(engineer, "PATCH", "/buildings/1/floors", {"floors": labels})


def edit_one_car(engineer):
    car = "/buildings/2/cars/1"
    call(engineer, "PATCH", car, {"parking_floor": None})
    call(engineer, "DELETE", f"{car}/landings/3/rear")
    call(engineer, "PUT", f"{car}/landings/3/rear")
    call(engineer, "PUT", f"{car}/buttons/1", {"floor": 3, "side": "rear"})
    call(engineer, "DELETE", f"{car}/buttons/1")
    call(engineer, "DELETE", car)


def approve(engineer, reviewer):
    number = call(engineer, "POST", "/buildings/1/revisions", {"note": "ä" * 2000}, 201)["number"]
    revision = f"/buildings/1/revisions/{number}"
    assert call(reviewer, "GET", f"{revision}/plan") == call(engineer, "GET", "/buildings/1/draft")
    drafted = call(engineer, "GET", "/buildings/1/draft/tables")
    assert call(reviewer, "GET", f"{revision}/tables")["cars"] == drafted["cars"]
    call(reviewer, "POST", f"{revision}/review", {"verdict": "approve"})


def check_tables(installer):
    issued = call(installer, "GET", "/buildings/1/tables")
    assert (issued["revision"], issued["compared_with"], len(issued["cars"])) == (2, 1, CARS)
    for sheet in issued["cars"]:
        stops, buttons = sheet["table"]["stops"], sheet["table"]["buttons"]
        assert [stop["number"] for stop in stops] == list(range(1, FLOORS))
        assert [button["number"] for button in buttons] == list(range(5, 2 * FLOORS + 1))
        assert len(sheet["differences"]["buttons"]) == 2 * FLOORS
        for button in buttons:
            reached = stops[button["destination"]["stop"] - 1]
            assert reached["height_mm"] == (button["number"] + 1) // 2 * 4000


def report(installer, revision, held):
    cars = [{"car": car, "from": was} if was else {"car": car} for car, was in held.items()]
    body = {"revision": revision, "cars": cars, "note": "𐍈" * 2000}
    call(installer, "POST", "/buildings/1/installations", body, 201)
    assert call(installer, "GET", "/buildings/1/installations?car=1")["items"][0]["cars"] == cars


def check_work(installer):
    strangers = [{"car": car} for car in range(1, 65_000)]
    call(installer, "POST", "/buildings/1/installations", {"revision": 1, "cars": strangers}, 404)
    for was in [None] + [1] * 100:
        report(installer, 1, dict.fromkeys(range(1, CARS + 1), was))
    sheets = call(installer, "GET", "/buildings/1/tables")["cars"]
    work = call(installer, "GET", "/buildings/1/work")["cars"]
    assert work == [{**sheet, "installed": 1, "urgent": False} for sheet in sheets]


def replace_every_car(engineer, reviewer, installer):
    """Removed cars don't count toward the limit, so the work and a report can have more than it."""
    old, new = range(1, CARS + 1), range(CARS + 1, 2 * CARS + 1)
    for car in old:
        call(engineer, "DELETE", f"/buildings/1/cars/{car}")
    add_cars(engineer, range(3, FLOORS + 2))
    approve(engineer, reviewer)
    work = call(installer, "GET", "/buildings/1/work")["cars"]
    assert [job["status"] for job in work] == ["removed"] * CARS + ["added"] * CARS
    report(installer, 3, dict.fromkeys(old, 1) | dict.fromkeys(new))
    assert call(installer, "GET", "/work") == {"items": []}


def insert_many_buttons(engineer):
    """Each body has about as many doors with buttons as fit in 1 MiB."""
    cars, numbers = range(CARS + 1, 2 * CARS + 1), range(5, 159)
    doors = [{"car": car, "side": "rear", "button": number} for number in numbers for car in cars]
    floors = [
        {"label": f"N{at}", "height_mm": -1 - at, "doors": doors[at * CARS : (at + 1) * CARS]}
        for at in range(len(numbers))
    ]
    freed = list(range(3, 3 + len(floors)))
    body = {"name": "Rebuilt", "remove_floors": freed, "insert_floors": floors}
    check_new_buttons(call(engineer, "POST", "/buildings/1/copies", body, 201), numbers)

    cellar = {"label": "N", "height_mm": -1, "doors": doors}
    assert call(engineer, "POST", "/buildings/1/floors", cellar, 409)["code"] == "button_taken"
    body = {"name": "Cleared", "remove_floors": freed[: len(numbers) // 2 + 2]}
    cleared = call(engineer, "POST", "/buildings/1/copies", body, 201)["id"]
    inserted = call(engineer, "POST", f"/buildings/{cleared}/floors", cellar, 201)
    check_new_buttons(inserted, numbers)


def check_new_buttons(edited, numbers):
    assert len(edited["cars"]) == CARS
    for car in edited["cars"]:
        buttons = [change["after"] for change in car["differences"]["buttons"] if "after" in change]
        new = [button["number"] for button in buttons if "N" in button["destination"]["label"]]
        assert new == list(numbers)


def main():
    with running_server():
        engineer, reviewer, installer = hire("engineer"), hire("reviewer"), hire("installer")
        build_tower(engineer)
        approve(engineer, reviewer)
        change_every_row(engineer)
        edit_one_car(engineer)
        approve(engineer, reviewer)
        check_tables(installer)
        check_work(installer)
        replace_every_car(engineer, reviewer, installer)
        insert_many_buttons(engineer)

    for route, (seconds, size) in slowest.items():
        print(f"{seconds:5.2f} s {size:>11,} bytes  {route}")


if __name__ == "__main__":
    main()
