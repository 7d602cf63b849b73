#!/usr/bin/env python3
"""Ends tokens while their writes are under way, on two copies of the built server."""
import time
from concurrent.futures import ThreadPoolExecutor

from service import (
    ADMIN, MOST_HEAT, add_account, add_hole, add_load, add_truck, call, cm, new_token, plan, sign_up, two_copies,
)

HOLES = 10_000


def around_plant(n):
    return {"lat": 45 + (n % 100 - 50) / 2000, "lon": 7 + (n // 100 - 50) / 2000}


def during_largest_plan(pool):
    account = add_account("dispatcher")
    dispatcher = new_token(account)
    trucks = [add_truck(f"T{n}") for n in range(50)]
    list(pool.map(lambda n: add_hole(dispatcher, cm(50, 50, 4), around_plant(n), copy=n), range(HOLES)))

    def stops():
        return [stop["id"] for stop in call(ADMIN, "/trucks/1/stops")["stops"]]

    planning = pool.submit(plan, dispatcher, trucks, allowed=(201, 401))
    time.sleep(0.05)
    new_token(account, copy=1)
    when_told = stops()

    made = planning.result()
    assert stops() == when_told
    if "error" in made:
        assert when_told == []
    else:
        assert when_told == made["trucks"][0]["added_hole_ids"] != []


def during_writes_that_overlap(pool):
    """A thief always has a preview under way, which mustn't put off the end of its token."""
    account = add_account("dispatcher")
    thief = new_token(account)
    trucks = list(range(41, 51))
    gives_up_at = time.monotonic() + 20

    def is_stopped(copy):
        while time.monotonic() < gives_up_at:
            if "error" in plan(thief, trucks, MOST_HEAT, copy, allowed=(201, 401), is_preview=True):
                return True
        return False

    previews = [pool.submit(is_stopped, n) for n in range(6)]
    time.sleep(1)
    new_token(account)
    assert all(each.result() for each in previews)


def during_discards(pool):
    truck = add_truck("A")
    account, path = add_account("crew", truck_id=truck), f"/trucks/{truck}"
    add_load(sign_up("clerk"), truck, 1000)

    crew, saved = new_token(account), 0
    for n in range(300):
        discarding = pool.submit(call, crew, f"{path}/discards", {"kg": 1}, n, allowed=(201, 401))
        time.sleep(n % 20 / 10_000)
        crew = new_token(account, copy=n // 2)
        when_told = call(ADMIN, path)["usable_kg"]
        saved += "error" not in discarding.result()
        assert call(ADMIN, path)["usable_kg"] == when_told

    assert call(ADMIN, f"{path}/balance")["discarded_kg"] == saved


with two_copies(), ThreadPoolExecutor(12) as pool:
    during_largest_plan(pool)
    during_writes_that_overlap(pool)
    during_discards(pool)
