"""What the scripts share: running the built server, and calling it as the page would."""
import json
import os
import re
import subprocess
import time
import urllib.request
from contextlib import contextmanager
from pathlib import Path

PASSWORD = "a-long-enough-password"
LOG = Path("server.log")


class Person:
    def __init__(self):
        no_proxy = urllib.request.ProxyHandler({})
        self.browser = urllib.request.build_opener(no_proxy, urllib.request.HTTPCookieProcessor())

    def call(self, export, **arguments):
        request = urllib.request.Request(
            f"{os.environ['URL']}/_calls/{export}",
            json.dumps(arguments).encode(),
            {"content-type": "application/json"},
        )
        with self.browser.open(request, timeout=60) as reply:
            return json.load(reply)


def signed_in(email):
    person = Person()
    person.call("account/sign_in", email=email, password=PASSWORD)
    return person


def wait_for_log(pattern):
    deadline = time.monotonic() + 60
    while not (found := re.search(pattern, LOG.read_text(), re.DOTALL)):
        assert time.monotonic() < deadline, f"the server never logged {pattern}"
        time.sleep(0.05)
    return found


def mailed_code(email):
    return wait_for_log(re.escape(email) + r".*?(\w{4}-\w{4}-\w{4})[^-\w]")[1]


def joined(names, first=0):
    """Their addresses are numbered from `first`, as in p0@example.com."""
    accounts = [dict(name=name, email=f"p{n}@example.com", password=PASSWORD) for n, name in enumerate(names, first)]
    people = [Person() for _ in accounts]
    for person, account in zip(people, accounts):
        person.call("account/join", **account)
    for person, account in zip(people, accounts):
        person.call("account/join", **account, code=mailed_code(account["email"]))
    return people


def opened(researcher, question):
    survey = researcher.call("research/create", question=question)
    researcher.call("research/open", seen={"id": survey, "question": question})
    return survey


def settings_with(admin_email):
    return dict(os.environ, SMTP="log", ADMIN_EMAIL=admin_email, ADMIN_PASSWORD=PASSWORD)


@contextmanager
def running_server(admin_email="admin@example.com"):
    with LOG.open("w") as log:
        server = subprocess.Popen([os.environ["PROGRAM"]], env=settings_with(admin_email), stdout=log, stderr=log)
    try:
        wait_for_log(r"ready \d")
        yield
    finally:
        server.terminate()
        server.wait()
