#!/usr/bin/env python3
"""Sends the built server a large copy, at the limit for a body and over it."""
import http.client
import json
from contextlib import closing

from support.service import PORT, call, hire, running_server

LARGEST_BODY, CARS, NEW_FLOORS = 1_048_576, 40, 100
TOO_LARGE = (413, {"error": "the request is too large"})


def add_building(engineer):
    call(engineer, "POST", "/buildings", {"name": "Torni"}, 201)
    call(engineer, "POST", "/buildings/1/floors", {"label": "Aula", "height_mm": 0}, 201)
    lobby = {"floor": 1, "side": "front"}
    for car in range(1, CARS + 1):
        body = {"name": str(car), "landings": [lobby], "emergency_return": lobby}
        call(engineer, "POST", "/buildings/1/cars", body, 201)


def new_floor(number):
    doors = [
        {"car": car, "side": side, "button": 2 * number + at}
        for car in range(1, CARS + 1)
        for at, side in enumerate(["front", "rear"])
    ]
    return {"label": str(number), "height_mm": number * 4000, "doors": doors}


def send_copy(engineer, body, more_headers={}):
    """Sends bytes whole, and a list of them in chunks."""
    headers = {"Authorization": f"Bearer {engineer}", "Content-Type": "application/json"}
    with closing(http.client.HTTPConnection("127.0.0.1", PORT, timeout=60)) as connection:
        connection.request("POST", "/buildings/1/copies", body, headers | more_headers)
        reply = connection.getresponse()
        return reply.status, json.load(reply)


def main():
    tower = {"name": "Twin", "insert_floors": [new_floor(n) for n in range(1, NEW_FLOORS + 1)]}
    largest = json.dumps(tower).encode().ljust(LARGEST_BODY)
    with running_server():
        engineer = hire("engineer")
        add_building(engineer)
        for body in [json.dumps(tower, indent=4).encode(), largest + b" ", largest * 8]:
            announced = {"Content-Length": len(body), "Expect": "100-continue"}
            assert send_copy(engineer, body) == TOO_LARGE
            assert send_copy(engineer, [body[:1000], body[1000:]]) == TOO_LARGE
            assert send_copy(engineer, None, announced) == TOO_LARGE

        for building, body in [(2, largest), (3, [largest[:1000], largest[1000:]])]:
            status, reply = send_copy(engineer, body)
            assert (status, reply["id"]) == (201, building)
            draft = call(engineer, "GET", f"/buildings/{building}/draft")
            assert len(draft["floors"]) == NEW_FLOORS + 1


main()
