#!/usr/bin/env python3
"""The built server adds only an admin who can sign in from a browser."""
import os
import subprocess

from built_server import running_server, settings_with, signed_in
from chromium import open_tab


def check_refused(email):
    stopped = subprocess.run([os.environ["PROGRAM"]], env=settings_with(email), capture_output=True, timeout=30)
    assert stopped.returncode != 0 and b"ADMIN_EMAIL" in stopped.stderr and b"ASCII" in stopped.stderr, stopped


ADMIN = "admin@xn--mller-kva.example"

# The first round has no data, and the second has an admin already.
for _ in range(2):
    check_refused("admin@müller.example")
    check_refused("éva@example.com")
    with running_server(ADMIN):
        assert [person["email"] for person in signed_in(ADMIN).call("people/list")] == [ADMIN]

with open_tab() as tab, running_server(ADMIN):
    tab.sign_in(ADMIN)
