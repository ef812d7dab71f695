#!/usr/bin/env python3
"""Two copies of the built server insert floors into one building at once, and then take reports."""
from concurrent.futures import ThreadPoolExecutor

from support.service import PORT, call, hire, running_server

MEZZANINES, ROOF_MM, VISITS = 60, 100_000, 60


def add_building(engineer):
    call(engineer, "POST", "/buildings", {"name": "Torni"}, 201)
    for label, height in [("Aula", 0), ("Katto", ROOF_MM)]:
        call(engineer, "POST", "/buildings/1/floors", {"label": label, "height_mm": height}, 201)

    lobby, roof = {"floor": 1, "side": "front"}, {"floor": 2, "side": "rear"}
    car = {
        "name": "A",
        "landings": [lobby, roof],
        "buttons": [{"number": 1, "landing": roof}],
        "emergency_return": lobby,
    }
    call(engineer, "POST", "/buildings/1/cars", car, 201)


def insert_mezzanine(engineer, n):
    floor = {"label": f"M{n}", "height_mm": (n + 1) * 1000, "doors": [{"car": 1, "side": "front"}]}
    call(engineer, "POST", "/buildings/1/floors", floor, 201, port=PORT + n % 2)


def report_visit(installer, n):
    visit = {"revision": 1, "cars": [{"car": 1, "from": 1}], "note": str(n)}
    reply = call(installer, "POST", "/buildings/1/installations", visit, 201, port=PORT + n % 2)
    return reply["number"], str(n)


def main():
    with running_server(), running_server(PORT + 1):
        engineer, reviewer, installer = hire("engineer"), hire("reviewer"), hire("installer")
        add_building(engineer)
        rivals = [hire("engineer") for _ in range(MEZZANINES)]
        with ThreadPoolExecutor(12) as pool:
            list(pool.map(insert_mezzanine, rivals, range(MEZZANINES)))
        call(engineer, "POST", "/buildings/1/revisions", {}, 201)
        call(reviewer, "POST", "/buildings/1/revisions/1/review", {"verdict": "approve"})

        first = {"revision": 1, "cars": [{"car": 1}]}
        call(installer, "POST", "/buildings/1/installations", first, 201)
        rivals = [hire("installer") for _ in range(VISITS)]
        with ThreadPoolExecutor(12) as pool:
            accepted = [(1, "")] + sorted(pool.map(report_visit, rivals, range(VISITS)))

    with running_server():
        table = call(installer, "GET", "/buildings/1/tables")["cars"][0]["table"]
        log = call(installer, "GET", "/buildings/1/installations")["items"]

    assert [number for number, _ in accepted] == list(range(1, VISITS + 2))
    assert [(report["number"], report["note"]) for report in reversed(log)] == accepted
    heights = [n * 1000 for n in range(MEZZANINES + 1)] + [ROOF_MM]
    assert [stop["height_mm"] for stop in table["stops"]] == heights
    assert table["buttons"][0]["destination"]["stop"] == len(heights)


main()
