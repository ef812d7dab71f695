#!/usr/bin/env python3
"""Checks GET /work's speed with five of the largest buildings, and 1,000 of 30 floors and 8 cars.

This needs what largest.py does.
"""
import time
from concurrent.futures import ThreadPoolExecutor

from largest import CARS, SIDES, build_tower
from support.service import call, hire, running_server

LARGE, SMALL = range(1, 6), range(6, 1006)
EVERY = [*LARGE, *SMALL]
MAX_SECONDS = 0.5


def cars_in(building):
    return range(1, (CARS if building in LARGE else 8) + 1)


def add_buildings(engineer):
    build_tower(engineer)
    for _ in LARGE[1:]:
        call(engineer, "POST", "/buildings/1/copies", {"name": "Torni"}, 201)

    path = f"/buildings/{call(engineer, 'POST', '/buildings', {'name': 'Talo'}, 201)['id']}"
    for floor in range(1, 31):
        body = {"label": str(floor), "height_mm": floor * 4000}
        call(engineer, "POST", f"{path}/floors", body, 201)
    landings = [{"floor": floor, "side": side} for floor in range(1, 31) for side in SIDES]
    buttons = [{"number": at + 1, "landing": to} for at, to in enumerate(landings)]
    settings = {"landings": landings, "buttons": buttons, "emergency_return": landings[0]}
    for car in cars_in(SMALL[0]):
        call(engineer, "POST", f"{path}/cars", {"name": str(car), **settings}, 201)
    for _ in SMALL[1:]:
        call(engineer, "POST", f"{path}/copies", {"name": "Talo"}, 201)


class Crew:
    """One building's people. An account's writes take turns, so buildings don't share them."""

    def __init__(self, building):
        self.building, self.path, self.cars = building, f"/buildings/{building}", cars_in(building)
        self.engineer, self.reviewer = hire("engineer"), hire("reviewer")
        self.installer = hire("installer")

    def approve(self):
        number = call(self.engineer, "POST", f"{self.path}/revisions", {}, 201)["number"]
        verdict = {"verdict": "approve"}
        call(self.reviewer, "POST", f"{self.path}/revisions/{number}/review", verdict)
        return number

    def report(self, revision, cars):
        body = {"revision": revision, "cars": cars}
        call(self.installer, "POST", f"{self.path}/installations", body, 201)

    def install_the_first(self):
        self.report(1, [{"car": car} for car in self.cars])

    def give_each_car_its_own(self):
        for car in self.cars:
            self.report(self.approve(), [{"car": car, "from": 1}])
        self.approve()

    def relabel(self, label="P"):
        call(self.engineer, "PATCH", f"{self.path}/floors", {"floors": [{"id": 2, "label": label}]})
        self.approve()


def relabel_the_last(crew):
    if crew.building == SMALL[-1]:
        crew.relabel("Aula")


def timed_get(token, path):
    started = time.monotonic()
    return call(token, "GET", path), time.monotonic() - started


def expect_due(token, buildings, stage):
    due, after, slowest = [], "", 0
    while after is not None:
        page, seconds = timed_get(token, f"/work?after={after}")
        due += [(item["id"], item["cars_due"]) for item in page["items"]]
        after, slowest = page.get("next"), max(slowest, seconds)
    assert due == [(building, len(cars_in(building))) for building in buildings]
    _, largest = timed_get(token, "/buildings/1/work")
    print(f"{slowest:5.2f} s for a page, and {largest:.2f} s for the largest's work, after {stage}")
    assert slowest < MAX_SECONDS


def main():
    with running_server(), ThreadPoolExecutor(5) as pool:
        add_buildings(hire("engineer"))
        crews = [Crew(building) for building in EVERY]
        for step, due in [
            (Crew.approve, EVERY),
            (Crew.install_the_first, []),
            (Crew.approve, []),
            (relabel_the_last, SMALL[-1:]),
            (Crew.give_each_car_its_own, []),
            (Crew.relabel, EVERY),
        ]:
            list(pool.map(step, crews))
            expect_due(crews[0].installer, due, step.__name__)


main()
