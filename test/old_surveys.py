#!/usr/bin/env python3
"""The built server opens surveys that were saved before there were plans.

The build of commit 2713711 saved the fixture. Its surveys are called Draft, Started and Closed, and
only p0@ has started the second.
"""
import time
from datetime import datetime, timedelta, timezone
from pathlib import Path
from zipfile import ZipFile

from built_server import running_server, signed_in


def check_closed(admin, survey):
    results = admin.call("viewing/survey_page", id=survey)["content"]["results"]
    counts = [choice["people"] for choice in results["tally"]["choices"]]
    assert counts == [dict(a=9, b=2), dict(a=1, b=9)], results
    assert results["tally"]["abandoned"] == dict(a=1, b=0), results
    assert results["plan"] == {}, results


def check_draft_takes_a_plan(admin, survey):
    deadline = (datetime.now(timezone.utc) + timedelta(seconds=15)).strftime("%Y-%m-%dT%H:%M:%S.000Z")
    plan = dict(outcome=dict(name="For", choice_ids=[0]), places=20, deadline=deadline)
    was = admin.call("research/question_of", id=survey)
    question = admin.call("research/rewrite", id=survey, change=dict(was=was, now=dict(was, plan=plan)))
    admin.call("research/open", seen=dict(id=survey, question=question))

    give_up = time.monotonic() + 75
    while "results" not in (content := admin.call("viewing/survey_page", id=survey)["content"]):
        assert time.monotonic() < give_up, "it didn't close within a minute of its deadline"
        time.sleep(0.2)
    assert content["results"]["plan"] == plan and content["results"]["closed_at"] == deadline, content


def check_started_goes_on(admin, survey):
    signed_in("p1@example.com").call("taking_part/start", id=survey)
    admin.call("research/close", id=survey)
    results = admin.call("viewing/survey_page", id=survey)["content"]["results"]
    assert results["tally"]["abandoned"] == dict(a=1, b=1) and results["plan"] == {}, results


ZipFile(Path(__file__).parent / "fixtures/before_plans.zip").extractall()
with running_server():
    admin = signed_in("admin@example.com")
    surveys = {listed["title"]: listed["id"] for listed in admin.call("listing/own_surveys")}
    check_closed(admin, surveys["Closed"])
    check_draft_takes_a_plan(admin, surveys["Draft"])
    check_started_goes_on(admin, surveys["Started"])
