#!/usr/bin/env python3
"""Ends tokens while their writes are under way, on two copies of the built server."""
import time
from concurrent.futures import ThreadPoolExecutor

from service import ADMIN, call, sign_up, two_copies

HOLES = 10_000


def add_truck(name):
    return call(ADMIN, "/trucks", {"name": name, "capacity_kg": 3000})["id"]


def add_account(role, **more):
    return call(ADMIN, "/accounts", {"name": role, "role": role, **more})["id"]


def new_token(account, copy=0):
    return call(ADMIN, f"/accounts/{account}/token", {}, copy, allowed=(201,))["token"]


def report(dispatcher, n):
    place = {"lat": 45 + (n % 100 - 50) / 2000, "lon": 7 + (n // 100 - 50) / 2000}
    size = {"length_cm": 50, "width_cm": 50, "depth_cm": 4}
    call(dispatcher, "/holes", {"address": "Mill Road", "place": place, "size": size}, n)


def during_largest_plan(pool):
    account = add_account("dispatcher")
    dispatcher = new_token(account)
    trucks = [add_truck(f"T{n}") for n in range(50)]
    list(pool.map(lambda n: report(dispatcher, n), range(HOLES)))

    def stops():
        return [stop["id"] for stop in call(ADMIN, "/trucks/1/stops")["stops"]]

    body = {"truck_ids": trucks, "mix_c": 160, "air_c": 10}
    planning = pool.submit(call, dispatcher, "/plans", body, allowed=(201, 401))
    time.sleep(0.05)
    new_token(account, copy=1)
    when_told = stops()

    plan = planning.result()
    assert stops() == when_told
    if "error" in plan:
        assert when_told == []
    else:
        assert when_told == plan["trucks"][0]["added_hole_ids"] != []


def during_writes_that_overlap(pool):
    """A thief always has a preview under way, which mustn't put off the end of its token."""
    account = add_account("dispatcher")
    thief = new_token(account)
    body = {"truck_ids": list(range(41, 51)), "mix_c": 200, "air_c": 60, "is_preview": True}
    gives_up_at = time.monotonic() + 20

    def is_stopped(copy):
        while time.monotonic() < gives_up_at:
            if "error" in call(thief, "/plans", body, copy, allowed=(201, 401)):
                return True
        return False

    previews = [pool.submit(is_stopped, n) for n in range(6)]
    time.sleep(1)
    new_token(account)
    assert all(each.result() for each in previews)


def during_discards(pool):
    truck = add_truck("A")
    account, path = add_account("crew", truck_id=truck), f"/trucks/{truck}"
    call(sign_up("clerk"), f"{path}/loads", {"kg": 1000, "mix_c": 160, "air_c": 10})

    crew, saved = new_token(account), 0
    for n in range(300):
        discarding = pool.submit(call, crew, f"{path}/discards", {"kg": 1}, n, allowed=(201, 401))
        time.sleep(n % 20 / 10_000)
        crew = new_token(account, copy=n // 2)
        when_told = call(ADMIN, path)["usable_kg"]
        saved += "error" not in discarding.result()
        assert call(ADMIN, path)["usable_kg"] == when_told

    assert call(ADMIN, f"{path}/balance")["discarded_kg"] == saved


with two_copies(), ThreadPoolExecutor(12) as pool:
    during_largest_plan(pool)
    during_writes_that_overlap(pool)
    during_discards(pool)
