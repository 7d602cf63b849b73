"""What the scripts share: two copies of the built server on one database, and calls to them."""
import contextlib
import json
import os
import subprocess
import time
import urllib.error
import urllib.request

ADMIN = "the admin's token for this script"
PORTS = [int(os.environ["PORT"]) + n for n in range(2)]

direct = urllib.request.build_opener(urllib.request.ProxyHandler({}))


def call(token, path, body=None, copy=0, allowed=(200, 201)):
    request = urllib.request.Request(
        f"http://127.0.0.1:{PORTS[copy % 2]}{path}",
        data=None if body is None else json.dumps(body).encode(),
        headers={"authorization": f"Bearer {token}", "content-type": "application/json"},
    )
    try:
        reply = direct.open(request, timeout=60)
    except urllib.error.HTTPError as refusal:
        reply = refusal
    text = reply.read()
    assert reply.status in allowed, (path, reply.status, text)
    return json.loads(text)


def wait_until_up(port):
    for _ in range(600):
        try:
            return direct.open(f"http://127.0.0.1:{port}/healthz", timeout=5).close()
        except OSError:
            time.sleep(0.1)
    raise SystemExit("the server didn't start")


def sign_up(role, **more):
    account = call(ADMIN, "/accounts", {"name": role, "role": role, **more})
    return call(ADMIN, f"/accounts/{account['id']}/token", {})["token"]


@contextlib.contextmanager
def two_copies():
    settings = {**os.environ, "ADMIN_TOKEN": ADMIN, "PLANT_LAT": "45", "PLANT_LON": "7"}
    servers = [subprocess.Popen([os.environ["PROGRAM"]], env={**settings, "PORT": str(p)}) for p in PORTS]
    try:
        for port in PORTS:
            wait_until_up(port)
        yield
    finally:
        for server in servers:
            server.terminate()
            server.wait()
