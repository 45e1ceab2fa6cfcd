#!/usr/bin/env python3
"""The built server hands over a survey that was saved before there were handovers.

The build of commit 1df2fd9 saved the fixture. In Rita's one survey, Ann got wording B and answered
Yes, and Bob has only started. Ravi is a researcher too.
"""
from pathlib import Path
from zipfile import ZipFile

from built_server import running_server, signed_in

ZipFile(Path(__file__).parent / "fixtures/before_handovers.zip").extractall()
with running_server():
    rita, ravi, bob = [signed_in(f"{name}@example.com") for name in ["rita", "ravi", "bob"]]
    [survey] = [listed["id"] for listed in rita.call("listing/own_surveys")]
    before = rita.call("viewing/survey_page", id=survey)
    assert rita.call("research/hand_over", id=survey, email="ravi@example.com") == "Ravi"

with running_server():
    assert rita.call("listing/own_surveys") == []
    assert ravi.call("viewing/survey_page", id=survey) == dict(before, researcher="Ravi")

    bob.call("taking_part/answer", id=survey, choice_id=1)
    ravi.call("research/close", id=survey)
    tally = rita.call("viewing/survey_page", id=survey)["content"]["results"]["tally"]
    assert [choice["people"] for choice in tally["choices"]] == [dict(a=0, b=1), dict(a=1, b=0)], tally
