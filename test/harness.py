"""Starts the built server and calls it, for the scripts beside this file."""
import contextlib
import datetime
import http.client
import json
import os
import subprocess

START = datetime.datetime(2027, 1, 1, tzinfo=datetime.timezone.utc)
SETTINGS = {
    **os.environ,
    "DATA": "data",
    "APPLICATION_TOKENS": "web:web-token-0123456789,phone:phone-token-0123456789",
    "ANALYST_TOKENS": "ana:ana-token-0123456789",
    "VIEWER_TOKENS": "vic:vic-token-0123456789",
}


def connect():
    return contextlib.closing(http.client.HTTPConnection("127.0.0.1", int(os.environ["PORT"]), timeout=180))


def call_on(connection, who, method, path, body=None, status=200, key=None):
    headers = {"authorization": f"Bearer {who}-token-0123456789", "content-type": "application/json"}
    if key:
        headers["idempotency-key"] = key
    connection.request(method, path, body and json.dumps(body, separators=(",", ":")).encode(), headers)
    reply = connection.getresponse()
    text = reply.read()
    assert reply.status == status, (method, path, reply.status, text)
    return json.loads(text)


def call(who, method, path, body=None, status=200, key=None):
    with connect() as connection:
        return call_on(connection, who, method, path, body, status, key)


@contextlib.contextmanager
def running(**settings):
    """Runs the server for the length of the block, and then kills it."""
    with open("server.log", "a") as log:
        environment = {**SETTINGS, **settings}
        server = subprocess.Popen([os.environ["PROGRAM"]], env=environment, stdout=subprocess.PIPE, stderr=log)
    try:
        assert server.stdout.readline().startswith(b"ready"), open("server.log").read()
        yield
    finally:
        server.kill()
        server.wait()


def event(name, kind, who, second, **properties):
    moment = (START + datetime.timedelta(seconds=second)).isoformat()
    return {"id": f"{name}/{who}/{second}", "name": name, kind: who, "time": moment, "properties": properties}


def post_all(events, sender="web", counted_as="added"):
    for at in range(0, len(events), 1000):
        batch = events[at:at + 1000]
        assert call(sender, "POST", "/events", {"events": batch})[counted_as] == len(batch)


def add_funnel(steps, seconds, disqualifiers=()):
    funnel = {"name": "Test", "steps": steps, "time_limit_seconds": seconds, "disqualifiers": disqualifiers}
    return "/funnels/" + call("ana", "POST", "/funnels", funnel, 201)["id"]
