#!/usr/bin/env python3
"""The built server opens data that was saved when a mailbox could still join twice.

The build of commit 829868e saved the fixture. In its one survey, ann@ got wording B, and ann+2@ got
wording A and answered No.
"""
from pathlib import Path
from urllib.error import HTTPError
from zipfile import ZipFile

from built_server import PASSWORD, Person, mailed_code, running_server, signed_in


def check_survey_goes_on():
    admin = signed_in("admin@example.com")
    [survey] = [listed["id"] for listed in admin.call("listing/open_surveys")]
    for email, wording in [("ann@example.com", "Forbid?"), ("ann+2@example.com", "Allow?")]:
        ballot = signed_in(email).call("viewing/survey_page", id=survey)["content"]["ballot"]
        assert ballot["wording"] == wording, ballot

    admin.call("research/close", id=survey)
    tally = admin.call("viewing/survey_page", id=survey)["content"]["results"]["tally"]
    assert [choice["people"] for choice in tally["choices"]] == [dict(a=0, b=0), dict(a=1, b=0)], tally
    assert tally["abandoned"] == dict(a=0, b=1), tally


def check_third_address_is_refused():
    account = dict(name="Ann", email="ann+3@example.com", password=PASSWORD)
    Person().call("account/join", **account)
    try:
        Person().call("account/join", **account, code=mailed_code(account["email"]))
    except HTTPError as refusal:
        assert b"That mailbox already has an account" in refusal.read()
    else:
        raise AssertionError("the mailbox got a third account")


ZipFile(Path(__file__).parent / "fixtures/shared_mailbox.zip").extractall()
with running_server():
    check_survey_goes_on()
    check_third_address_is_refused()
