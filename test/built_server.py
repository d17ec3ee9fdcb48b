"""What the scripts share. This has no #! line, so it isn't run as one of them."""
import contextlib
import json
import os
import subprocess
import time
import urllib.request

ADMIN = {"email": "admin@example.com", "password": "a-long-enough-password"}
browser = urllib.request.build_opener(urllib.request.ProxyHandler({}))
headers = {"content-type": "application/json"}


def call(export, **arguments):
    url = f"{os.environ['URL']}/_calls/{export}"
    request = urllib.request.Request(url, json.dumps(arguments).encode(), headers)
    with browser.open(request, timeout=30) as reply:
        if cookies := reply.headers.get_all("set-cookie"):
            headers["cookie"] = "; ".join(cookie.split(";")[0] for cookie in cookies)
        return json.loads(reply.read() or "null")


@contextlib.contextmanager
def server(log=None, **more_settings):
    settings = {"ADMIN_EMAIL": ADMIN["email"], "ADMIN_PASSWORD": ADMIN["password"]}
    process = subprocess.Popen(
        [os.environ["PROGRAM"]], env=os.environ | settings | more_settings, stderr=log
    )
    try:
        for _ in range(300):
            with contextlib.suppress(OSError):
                browser.open(f"{os.environ['URL']}/healthz", timeout=5).close()
                break
            time.sleep(0.1)
        yield
    finally:
        process.terminate()
        process.wait()


def largest_theme():
    lists = [
        {
            "name": letter * 16,
            "items": [f"{letter}{number}".ljust(16, "é") for number in range(5)],
            "phrase": "has _ ".ljust(40, letter),
            "comparison": "is before ".ljust(40, letter),
        }
        for letter in "abcd"
    ]
    return {"title": "t" * 60, "story": "s" * 300, "lists": lists}
