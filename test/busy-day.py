#!/usr/bin/env python3
"""Runs two copies of the built server on one database, through a large city's busy day."""
import time
from concurrent.futures import ThreadPoolExecutor

from service import ADMIN, MOST_HEAT, PLANT, add_hole, add_load, add_truck, call, cm, plan, sign_up, two_copies

HERE = "lat=45&lon=7"
HOLES, CREWS, LOAD_KG, PATCH_KG = 5000, 12, 600, 90


def fill_grid(pool, dispatcher, size, count):
    """Adds holes about 20 m apart, north and east of the plant, by turns on each copy."""

    def add(n):
        return add_hole(dispatcher, size, {"lat": 45 + n % 100 / 5000, "lon": 7 + n // 100 / 5000}, copy=n)

    return list(pool.map(add, range(count)))


def work_until_empty(clerk, n):
    """Every crew starts at the plant, so they all go after the same holes."""
    truck = add_truck(f"T{n}")
    crew, path = sign_up("crew", truck_id=truck), f"/trucks/{truck}"
    add_load(clerk, truck, LOAD_KG, copy=n)

    patched = []
    while offers := call(crew, f"{path}/offers?{HERE}", copy=n)["offers"]:
        hole = offers[0]["hole_id"]
        answer = call(crew, f"{path}/offers/{hole}/accept", PLANT, n, allowed=(201, 409))
        if "code" in answer:
            assert answer["code"] in ("taken", "not_open"), answer
            continue
        call(crew, f"{path}/patches", {"hole_id": hole, "kg": PATCH_KG}, n + 1)
        patched.append(hole)

    call(crew, f"{path}/discards", {"kg": LOAD_KG % PATCH_KG}, n)
    return patched


def busy_day(clerk, dispatcher):
    with ThreadPoolExecutor(CREWS) as pool:
        fill_grid(pool, dispatcher, cm(100, 50, 5), HOLES)
        patched = sum(pool.map(lambda n: work_until_empty(clerk, n), range(CREWS)), [])

    assert len(set(patched)) == len(patched) == CREWS * (LOAD_KG // PATCH_KG)
    assert call(ADMIN, "/balance") == {
        "loaded_kg": CREWS * LOAD_KG,
        "received_kg": 0,
        "laid_kg": len(patched) * PATCH_KG,
        "handed_over_kg": 0,
        "discarded_kg": CREWS * (LOAD_KG % PATCH_KG),
        "aboard_kg": 0,
    }


def largest_numbers(clerk, dispatcher):
    truck = add_truck("x" * 100, capacity_kg=100_000)
    crew, path = sign_up("crew", truck_id=truck), f"/trucks/{truck}"
    hole = add_hole(dispatcher, cm(2000, 2000, 100))
    call(dispatcher, f"{path}/stops", {"hole_id": hole})
    assert call(clerk, f"{path}/load-size?mix_c=200&air_c=60")["skipped_hole_ids"] == [hole]

    for _ in range(100):
        add_load(clerk, truck, 1000, MOST_HEAT)
    assert len(call(crew, f"{path}/offers?{HERE}")["offers"]) == 20
    assert len(call(crew, f"{path}/patches", {"hole_id": hole, "kg": 100_000})["parts"]) == 100

    # A late share of a whole truck's cold mix, which has to be named.
    yesterday = time.strftime("%Y-%m-%dT%H:%M:%SZ", time.gmtime(time.time() - 20 * 3600))
    cold = add_load(clerk, truck, 100_000, MOST_HEAT, loaded_at=yesterday)
    share = {"hole_id": hole, "kg": 100_000, "is_finished": False}
    assert call(crew, f"{path}/patches", share, allowed=(409,))["code"] == "cold_mix"
    assert call(crew, f"{path}/patches", {**share, "load_id": cold})["cold_kg"] == 100_000
    assert call(crew, f"/holes/{hole}")["laid_kg"] == 200_000

    # Another such load is handed over late, and the other crew uses it for this truck's stop.
    other = add_truck("y" * 100, capacity_kg=100_000)
    cold = add_load(clerk, truck, 100_000, MOST_HEAT, loaded_at=yesterday)
    handover = {"to_truck_id": other, "kg": 100_000}
    assert call(crew, f"{path}/handovers", handover, allowed=(409,))["code"] == "cold_mix"
    call(crew, f"{path}/handovers", {**handover, "load_id": cold})

    stop = add_hole(dispatcher, cm(2000, 2000, 100))
    call(dispatcher, f"{path}/stops", {"hole_id": stop})
    crew, path = sign_up("crew", truck_id=other), f"/trucks/{other}"
    patch = {"hole_id": stop, "kg": 100_000, "load_id": cold}
    assert call(crew, f"{path}/patches", patch, allowed=(409,))["code"] == "taken"
    assert call(crew, f"{path}/patches", {**patch, "is_confirmed": True})["cold_kg"] == 100_000
    assert call(crew, "/estimates")["large"] == {"percent": 150, "patches": 2}


def largest_corrections(clerk):
    """The widest swings, and then 1,000 corrections on both copies while the crew discards."""
    truck = add_truck("corrected", capacity_kg=100_000)
    crew, path = sign_up("crew", truck_id=truck), f"/trucks/{truck}"
    load = add_load(clerk, truck, 1)

    def correct(kg):
        assert call(clerk, f"/loads/{load}/weight", {"kg": kg}, kg)["kg"] == kg

    swings, racing = [100_000, 1, 100_000], range(1000, 2000)
    for kg in swings:
        correct(kg)
    with ThreadPoolExecutor(3) as pool:
        discards = pool.submit(lambda: [call(crew, f"{path}/discards", {"kg": 1}, n) for n in range(200)])
        list(pool.map(correct, racing))
    discards.result()

    history = call(crew, f"/loads/{load}")
    weights = [1] + [each["to_kg"] for each in history["corrections"]]
    assert [each["from_kg"] for each in history["corrections"]] + [history["load"]["kg"]] == weights
    assert weights[1:4] == swings and sorted(weights[4:]) == list(racing)
    assert history["aboard"] == [{"truck_id": truck, "kg": weights[-1] - 200}]


def largest_plan(dispatcher):
    """50 trucks among 10,000 open holes, with the longest-lived mix and no reserve."""
    speck = cm(1, 1, 1)
    with ThreadPoolExecutor(CREWS) as pool:
        specks = fill_grid(pool, dispatcher, speck, HOLES + CREWS * (LOAD_KG // PATCH_KG))
    urgent = sorted(specks[::50])
    for hole in urgent:
        call(dispatcher, f"/holes/{hole}/urgency", {"is_urgent": True})
    trucks = [add_truck(f"P{n}", capacity_kg=100_000) for n in range(150)]

    def plan_fifty(n, **more):
        return plan(dispatcher, trucks[n * 50 : n * 50 + 50], MOST_HEAT, copy=n, reserve_minutes=0, **more)

    tomorrow = time.strftime("%Y-%m-%dT%H:%M:%SZ", time.gmtime(time.time() + 20 * 3600))
    preview = plan_fifty(0, leaves_at=tomorrow, is_preview=True)
    began = time.monotonic()
    first = plan_fifty(0, leaves_at=tomorrow)
    assert time.monotonic() - began < 3
    assert first == preview and first["unserved_urgent_hole_ids"] == []

    # No truck has time for another hole, even a speck.
    again = plan_fifty(0, leaves_at=tomorrow)
    assert again["trucks"] == [{**truck, "added_hole_ids": []} for truck in first["trucks"]]

    # Each copy now plans 50 other trucks at the same moment, while more holes are entered.
    with ThreadPoolExecutor(4) as pool:
        racing = [pool.submit(plan_fifty, n) for n in (1, 2)]
        fill_grid(pool, dispatcher, speck, 500)
    added = []
    for made in [first] + [each.result() for each in racing]:
        for truck in made["trucks"]:
            stops = call(dispatcher, f"/trucks/{truck['truck_id']}/stops")["stops"]
            assert [stop["id"] for stop in stops] == truck["added_hole_ids"] != []
            added += truck["added_hole_ids"]
    assert len(set(added)) == len(added) and set(urgent) <= set(added)


with two_copies():
    staff = sign_up("clerk"), sign_up("dispatcher")
    busy_day(*staff)
    largest_numbers(*staff)
    largest_corrections(staff[0])
    largest_plan(staff[1])
