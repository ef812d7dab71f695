"""Starts and calls the built server, for the scripts in test/ and slow/."""
import contextlib
import json
import os
import secrets
import subprocess
import time
import urllib.error
import urllib.request

PORT = int(os.environ["PORT"])
ADMIN = secrets.token_hex(16)
slowest = {}


def call(token, method, path, body=None, status=200, port=PORT):
    request = urllib.request.Request(
        f"http://127.0.0.1:{port}{path}",
        method=method,
        data=None if body is None else json.dumps(body).encode(),
        headers={"Authorization": f"Bearer {token}", "Content-Type": "application/json"},
    )
    started = time.monotonic()
    try:
        reply = urllib.request.urlopen(request, timeout=60)
    except urllib.error.HTTPError as refusal:
        reply = refusal
    content = reply.read()
    route = f"{method} {path}"
    slowest[route] = max(slowest.get(route, (0, 0)), (time.monotonic() - started, len(content)))
    assert reply.status == status, f"{route}: {reply.status} {content[:300]}"
    return json.loads(content) if content else None


def wait_until_ready(port):
    for _ in range(300):
        try:
            return urllib.request.urlopen(f"http://127.0.0.1:{port}/healthz", timeout=5)
        except OSError:
            time.sleep(0.1)
    raise TimeoutError("the server didn't start")


@contextlib.contextmanager
def running_server(port=PORT):
    settings = {**os.environ, "ADMIN_TOKEN": ADMIN, "PORT": str(port)}
    server = subprocess.Popen([os.environ["PROGRAM"]], env=settings)
    try:
        wait_until_ready(port)
        yield
    finally:
        server.terminate()
        server.wait()


def hire(role):
    account = call(ADMIN, "POST", "/accounts", {"name": role, "role": role}, 201)
    return call(ADMIN, "POST", f"/accounts/{account['id']}/token", status=201)["token"]
