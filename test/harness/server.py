"""Runs the built server that $PROGRAM names, and calls it at $URL as the page does."""
import contextlib
import http.cookiejar
import json
import os
import re
import subprocess
import time
import urllib.request
import uuid

PASSWORD = "a-long-test-password"


class Client:
    def __init__(self):
        cookies = urllib.request.HTTPCookieProcessor(http.cookiejar.CookieJar())
        self.opener = urllib.request.build_opener(cookies, urllib.request.ProxyHandler({}))

    def call(self, export, **arguments):
        url = os.environ["URL"]
        headers = {
            "content-type": "application/json",
            "idempotency-key": str(uuid.uuid4()),
            "origin": url,
        }
        body = json.dumps(arguments).encode()
        request = urllib.request.Request(f"{url}/_calls/{export}", body, headers)
        with self.opener.open(request, timeout=60) as reply:
            return json.loads(reply.read() or "null")


@contextlib.contextmanager
def running_server():
    """Starts it in the current folder, and yields its admin's client."""
    settings = {"ADMIN_EMAIL": "admin@example.com", "ADMIN_PASSWORD": PASSWORD, "SMTP": "log"}
    with open("server.log", "w") as log:
        server = subprocess.Popen(
            [os.environ["PROGRAM"]], env=os.environ | settings, stdout=log, stderr=log
        )
        try:
            yield wait_for(lambda: sign_in("admin@example.com"))
        finally:
            server.terminate()
            server.wait()


def wait_for(attempt):
    for _ in range(300):
        try:
            return attempt()
        except (OSError, IndexError):
            time.sleep(0.1)
    return attempt()


def timed(work):
    """Returns its result, and how many seconds it took."""
    started = time.monotonic()
    return work(), time.monotonic() - started


def sign_in(email):
    client = Client()
    client.call("account/sign_in", email=email, password=PASSWORD)
    return client


def invite_auditor(admin):
    admin.call("people/invite", name="Ann", email="ann@example.com", role="auditor")
    code = wait_for(lambda: re.findall(r"/reset#([\w-]+)", open("server.log").read())[0])
    Client().call("reset/set_password", code=code, password=PASSWORD)
    return sign_in("ann@example.com")


def lock(admin, month, workers):
    rows = [f"{card},Worker,{it.line},{it.grade},{it.pay}" for card, it in workers.items()]
    admin.call("months/start", month=month, copy_of=None)
    admin.call("wage_sheet/add", month=month, sheet="\n".join(["card,name,line,grade,pay"] + rows))
    admin.call("months/lock", seen=admin.call("months/summary", month=month))


def preview(auditor, month):
    """Returns the parts of a full report's preview, calling the server as the page does."""
    so_far = {"history_size": 0, "verdicts": []}
    while True:
        reply = auditor.call("reports/preview", month=month, kind="full", so_far=so_far)
        if all(part.get("ruling") for part in reply["parts"]):
            return reply["parts"]
        so_far = reply["progress"]


def take_report(auditor, month):
    """Returns a full report's findings. Like the page, it reads them again after each question."""
    while True:
        has_asked = auditor.call("reports/ask_next", month=month, kind="full")
        report = auditor.call("reports/read", month=month, kind="full")
        if not has_asked:
            return report["findings"]
