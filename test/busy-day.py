#!/usr/bin/env python3
"""Runs two copies of the built server on one database, through a large city's busy day."""
import time
from concurrent.futures import ThreadPoolExecutor

from service import ADMIN, call, sign_up, two_copies

PLANT = {"lat": 45.0, "lon": 7.0}
HERE = "lat=45&lon=7"
HOLES, CREWS, LOAD_KG, PATCH_KG = 5000, 12, 600, 90


def report(dispatcher, n, size):
    place = {"lat": 45 + n % 100 / 5000, "lon": 7 + n // 100 / 5000}
    return call(dispatcher, "/holes", {"address": "x" * 200, "place": place, "size": size}, n)["id"]


def work_until_empty(clerk, n):
    """Every crew starts at the plant, so they all go after the same holes."""
    truck = call(ADMIN, "/trucks", {"name": f"T{n}", "capacity_kg": 3000})["id"]
    crew, path = sign_up("crew", truck_id=truck), f"/trucks/{truck}"
    call(clerk, f"{path}/loads", {"kg": LOAD_KG, "mix_c": 160, "air_c": 10}, n)

    patched = []
    while offers := call(crew, f"{path}/offers?{HERE}", copy=n)["offers"]:
        hole = offers[0]["hole_id"]
        answer = call(crew, f"{path}/offers/{hole}/accept", PLANT, n, allowed=(201, 409))
        if "code" in answer:
            assert answer["code"] in ("taken", "not_open"), answer
            continue
        call(crew, f"{path}/patches", {"hole_id": hole, "kg": PATCH_KG}, n + 1)
        patched.append(hole)

    call(crew, f"{path}/discards", {"kg": LOAD_KG % PATCH_KG}, n)
    return patched


def busy_day(clerk, dispatcher):
    size = {"length_cm": 100, "width_cm": 50, "depth_cm": 5}
    with ThreadPoolExecutor(CREWS) as pool:
        list(pool.map(lambda n: report(dispatcher, n, size), range(HOLES)))
        patched = sum(pool.map(lambda n: work_until_empty(clerk, n), range(CREWS)), [])

    assert len(set(patched)) == len(patched) == CREWS * (LOAD_KG // PATCH_KG)
    assert call(ADMIN, "/balance") == {
        "loaded_kg": CREWS * LOAD_KG,
        "received_kg": 0,
        "laid_kg": len(patched) * PATCH_KG,
        "handed_over_kg": 0,
        "discarded_kg": CREWS * (LOAD_KG % PATCH_KG),
        "aboard_kg": 0,
    }


def largest_numbers(clerk, dispatcher):
    truck = call(ADMIN, "/trucks", {"name": "x" * 100, "capacity_kg": 100_000})["id"]
    crew, path = sign_up("crew", truck_id=truck), f"/trucks/{truck}"
    hole = report(dispatcher, 0, {"length_cm": 2000, "width_cm": 2000, "depth_cm": 100})
    call(dispatcher, f"{path}/stops", {"hole_id": hole})
    assert call(clerk, f"{path}/load-size?mix_c=200&air_c=60")["skipped_hole_ids"] == [hole]

    for _ in range(100):
        call(clerk, f"{path}/loads", {"kg": 1000, "mix_c": 200, "air_c": 60})
    assert len(call(crew, f"{path}/offers?{HERE}")["offers"]) == 20
    assert len(call(crew, f"{path}/patches", {"hole_id": hole, "kg": 100_000})["parts"]) == 100

    # A late share of a whole truck's cold mix, which has to be named.
    yesterday = time.strftime("%Y-%m-%dT%H:%M:%SZ", time.gmtime(time.time() - 20 * 3600))
    cold = call(clerk, f"{path}/loads", {"kg": 100_000, "mix_c": 200, "air_c": 60, "loaded_at": yesterday})
    share = {"hole_id": hole, "kg": 100_000, "is_finished": False}
    assert call(crew, f"{path}/patches", share, allowed=(409,))["code"] == "cold_mix"
    assert call(crew, f"{path}/patches", {**share, "load_id": cold["id"]})["cold_kg"] == 100_000
    assert call(crew, f"/holes/{hole}")["laid_kg"] == 200_000

    # Another such load is handed over late, and the other crew uses it for this truck's stop.
    other = call(ADMIN, "/trucks", {"name": "y" * 100, "capacity_kg": 100_000})["id"]
    cold = call(clerk, f"{path}/loads", {"kg": 100_000, "mix_c": 200, "air_c": 60, "loaded_at": yesterday})
    handover = {"to_truck_id": other, "kg": 100_000}
    assert call(crew, f"{path}/handovers", handover, allowed=(409,))["code"] == "cold_mix"
    call(crew, f"{path}/handovers", {**handover, "load_id": cold["id"]})

    stop = report(dispatcher, 0, {"length_cm": 2000, "width_cm": 2000, "depth_cm": 100})
    call(dispatcher, f"{path}/stops", {"hole_id": stop})
    crew, path = sign_up("crew", truck_id=other), f"/trucks/{other}"
    patch = {"hole_id": stop, "kg": 100_000, "load_id": cold["id"]}
    assert call(crew, f"{path}/patches", patch, allowed=(409,))["code"] == "taken"
    assert call(crew, f"{path}/patches", {**patch, "is_confirmed": True})["cold_kg"] == 100_000
    assert call(crew, "/estimates")["large"] == {"percent": 150, "patches": 2}


def largest_corrections(clerk):
    """The widest swings, and then 1,000 corrections on both copies while the crew discards."""
    truck = call(ADMIN, "/trucks", {"name": "corrected", "capacity_kg": 100_000})["id"]
    crew, path = sign_up("crew", truck_id=truck), f"/trucks/{truck}"
    load = call(clerk, f"{path}/loads", {"kg": 1, "mix_c": 160, "air_c": 10})["id"]

    def correct(kg):
        assert call(clerk, f"/loads/{load}/weight", {"kg": kg}, kg)["kg"] == kg

    swings, racing = [100_000, 1, 100_000], range(1000, 2000)
    for kg in swings:
        correct(kg)
    with ThreadPoolExecutor(3) as pool:
        discards = pool.submit(lambda: [call(crew, f"{path}/discards", {"kg": 1}, n) for n in range(200)])
        list(pool.map(correct, racing))
    discards.result()

    history = call(crew, f"/loads/{load}")
    weights = [1] + [each["to_kg"] for each in history["corrections"]]
    assert [each["from_kg"] for each in history["corrections"]] + [history["load"]["kg"]] == weights
    assert weights[1:4] == swings and sorted(weights[4:]) == list(racing)
    assert history["aboard"] == [{"truck_id": truck, "kg": weights[-1] - 200}]


def largest_plan(dispatcher):
    """50 trucks among 10,000 open holes, with the longest-lived mix and no reserve."""
    speck = {"length_cm": 1, "width_cm": 1, "depth_cm": 1}
    with ThreadPoolExecutor(CREWS) as pool:
        more = range(HOLES + CREWS * (LOAD_KG // PATCH_KG))
        specks = list(pool.map(lambda n: report(dispatcher, n, speck), more))
    urgent = sorted(specks[::50])
    for hole in urgent:
        call(dispatcher, f"/holes/{hole}/urgency", {"is_urgent": True})
    trucks = [call(ADMIN, "/trucks", {"name": f"P{n}", "capacity_kg": 100_000})["id"] for n in range(150)]

    def plan(n, **more):
        body = {"truck_ids": trucks[n * 50 : n * 50 + 50], "mix_c": 200, "air_c": 60, "reserve_minutes": 0}
        return call(dispatcher, "/plans", {**body, **more}, n)

    tomorrow = time.strftime("%Y-%m-%dT%H:%M:%SZ", time.gmtime(time.time() + 20 * 3600))
    preview = plan(0, leaves_at=tomorrow, is_preview=True)
    began = time.monotonic()
    first = plan(0, leaves_at=tomorrow)
    assert time.monotonic() - began < 3
    assert first == preview and first["unserved_urgent_hole_ids"] == []

    # No truck has time for another hole, even a speck.
    again = plan(0, leaves_at=tomorrow)
    assert again["trucks"] == [{**truck, "added_hole_ids": []} for truck in first["trucks"]]

    # Each copy now plans 50 other trucks at the same moment, while more holes are entered.
    with ThreadPoolExecutor(4) as pool:
        racing = [pool.submit(plan, n) for n in (1, 2)]
        list(pool.map(lambda n: report(dispatcher, n, speck), range(500)))
    added = []
    for made in [first] + [each.result() for each in racing]:
        for truck in made["trucks"]:
            stops = call(dispatcher, f"/trucks/{truck['truck_id']}/stops")["stops"]
            assert [stop["id"] for stop in stops] == truck["added_hole_ids"] != []
            added += truck["added_hole_ids"]
    assert len(set(added)) == len(added) and set(urgent) <= set(added)


with two_copies():
    staff = sign_up("clerk"), sign_up("dispatcher")
    busy_day(*staff)
    largest_numbers(*staff)
    largest_corrections(staff[0])
    largest_plan(staff[1])
