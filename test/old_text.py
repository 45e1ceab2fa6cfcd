#!/usr/bin/env python3
"""The built server opens data with text that it would now refuse, and all of it goes on.

The build of commit 3e881b9 saved the fixture. Its one survey is open, its title is just U+202C, and
its wordings and its choices differ only by that. The name of p0@ is just U+3164, and éva@ has joined.
"""
from pathlib import Path
from zipfile import ZipFile

from built_server import running_server, signed_in

ZipFile(Path(__file__).parent / "fixtures/before_text_limits.zip").extractall()
with running_server():
    admin = signed_in("admin@example.com")
    [survey] = [listed["id"] for listed in admin.call("listing/open_surveys")]
    for choice, email in enumerate(["p0@example.com", "éva@example.com"]):
        person = signed_in(email)
        person.call("taking_part/start", id=survey)
        person.call("taking_part/answer", id=survey, choice_id=choice)

    admin.call("research/close", id=survey)
    choices = admin.call("viewing/survey_page", id=survey)["content"]["results"]["tally"]["choices"]
    assert [(it["label"], sum(it["people"].values())) for it in choices] == [("Yes", 1), ("Yes\u202c", 1)], choices
