"""What the scripts share: two copies of the built server on one database, and calls to them."""
import contextlib
import json
import os
import subprocess
import time
import urllib.error
import urllib.request

ADMIN = "the admin's token for this script"
PORTS = [int(os.environ["PORT"]) + n for n in range(2)]
PLANT = {"lat": 45.0, "lon": 7.0}
SETTINGS = {**os.environ, "ADMIN_TOKEN": ADMIN, "PLANT_LAT": "45", "PLANT_LON": "7"}

USUAL_HEAT = {"mix_c": 160, "air_c": 10}
MOST_HEAT = {"mix_c": 200, "air_c": 60}  # This gives a load its longest life.

direct = urllib.request.build_opener(urllib.request.ProxyHandler({}))


def call(token, path, body=None, copy=0, allowed=(200, 201)):
    request = urllib.request.Request(
        f"http://127.0.0.1:{PORTS[copy % 2]}{path}",
        data=None if body is None else json.dumps(body).encode(),
        headers={"authorization": f"Bearer {token}", "content-type": "application/json"},
    )
    try:
        reply = direct.open(request, timeout=60)
    except urllib.error.HTTPError as refusal:
        reply = refusal
    text = reply.read()
    assert reply.status in allowed, (path, reply.status, text)
    return json.loads(text)


def wait_until_up(port):
    for _ in range(600):
        try:
            return direct.open(f"http://127.0.0.1:{port}/healthz", timeout=5).close()
        except OSError:
            time.sleep(0.1)
    raise SystemExit("the server didn't start")


def add_account(role, **more):
    return call(ADMIN, "/accounts", {"name": role, "role": role, **more})["id"]


def new_token(account, copy=0):
    return call(ADMIN, f"/accounts/{account}/token", {}, copy, allowed=(201,))["token"]


def sign_up(role, **more):
    return new_token(add_account(role, **more))


def add_truck(name, capacity_kg=3000):
    return call(ADMIN, "/trucks", {"name": name, "capacity_kg": capacity_kg})["id"]


def cm(length, width, depth):
    return {"length_cm": length, "width_cm": width, "depth_cm": depth}


def add_hole(dispatcher, size, place=PLANT, copy=0):
    """Its address is the longest that's allowed."""
    return call(dispatcher, "/holes", {"address": "x" * 200, "place": place, "size": size}, copy)["id"]


def add_load(clerk, truck, kg, heat=USUAL_HEAT, copy=0, **more):
    return call(clerk, f"/trucks/{truck}/loads", {"kg": kg, **heat, **more}, copy)["id"]


def plan(dispatcher, trucks, heat=USUAL_HEAT, copy=0, allowed=(201,), **more):
    return call(dispatcher, "/plans", {"truck_ids": trucks, **heat, **more}, copy, allowed)


@contextlib.contextmanager
def two_copies():
    servers = [subprocess.Popen([os.environ["PROGRAM"]], env={**SETTINGS, "PORT": str(p)}) for p in PORTS]
    try:
        for port in PORTS:
            wait_until_up(port)
        yield
    finally:
        for server in servers:
            server.terminate()
            server.wait()
