#!/usr/bin/env python3
"""A lecture hall presses Start together on the built server, whose cores really do run at once."""
import threading
from concurrent.futures import ThreadPoolExecutor
from urllib.error import HTTPError

from built_server import joined, opened, running_server, signed_in

CROWD = 201

# This is the largest question that the editor allows.
QUESTION = {
    "title": "t" * 80,
    "introduction": "i" * 500,
    "wordings": {"a": "𝐚" * 600, "b": "𝐛" * 600},
    "choices": [{"id": number, "label": str(number) * 120} for number in range(8)],
    "plan": {
        "outcome": {"name": "𝐨" * 120, "choice_ids": list(range(7))},
        "places": 100_000,
        "deadline": "9999-12-31T23:59:00Z",
    },
}


def run_survey(admin, crowd):
    survey = opened(admin, QUESTION)
    everyone_is_ready = threading.Barrier(CROWD, timeout=60)

    # Those who read A pick the first choice, and those who read B pick the second.
    def take_part(person):
        everyone_is_ready.wait()
        person.call("taking_part/start", id=survey)
        wording = person.call("viewing/survey_page", id=survey)["content"]["ballot"]["wording"]
        choice = list(QUESTION["wordings"].values()).index(wording)
        person.call("taking_part/answer", id=survey, choice_id=choice)
        return choice

    with ThreadPoolExecutor(CROWD) as pool:
        choices = list(pool.map(take_part, crowd))
    read_a, read_b = choices.count(0), choices.count(1)
    assert abs(read_a - read_b) == 1, (read_a, read_b)

    admin.call("research/close", id=survey)
    tally = admin.call("viewing/survey_page", id=survey)["content"]["results"]["tally"]
    counts = [(choice["people"]["a"], choice["people"]["b"]) for choice in tally["choices"]]
    assert counts == [(read_a, 0), (0, read_b)] + [(0, 0)] * 6, counts


def race_for_places(admin, crowd):
    survey = opened(admin, dict(QUESTION, plan={"places": 100}))
    everyone_is_ready = threading.Barrier(CROWD, timeout=60)

    def gets_a_place(person):
        everyone_is_ready.wait()
        try:
            person.call("taking_part/start", id=survey)
        except HTTPError as refusal:
            assert b"This survey is full" in refusal.read()
            return False
        return True

    with ThreadPoolExecutor(CROWD) as pool:
        assert sum(pool.map(gets_a_place, crowd)) == 100

    admin.call("research/close", id=survey)
    tally = admin.call("viewing/survey_page", id=survey)["content"]["results"]["tally"]
    assert tally["abandoned"] == {"a": 50, "b": 50}, tally


def race_to_hand_over(admin, crowd):
    survey = opened(admin, QUESTION)
    colleagues, starters = crowd[:20], crowd[20:]
    emails = [f"p{n}@example.com" for n in range(len(colleagues))]
    for account in admin.call("people/list"):
        if account["email"] in emails:
            admin.call("people/set_role", id=account["id"], role="researcher")
    for person in starters:
        person.call("taking_part/start", id=survey)
    everyone_is_ready = threading.Barrier(len(emails), timeout=60)

    def is_handed_to(email):
        everyone_is_ready.wait()
        try:
            admin.call("research/hand_over", id=survey, email=email)
        except HTTPError as refusal:
            assert b"Only this survey's researcher" in refusal.read()
            return False
        return True

    with ThreadPoolExecutor(len(emails)) as pool:
        handed = list(pool.map(is_handed_to, emails))
    assert sum(handed) == 1, handed
    for colleague, has_it in zip(colleagues, handed):
        started = [listed["started"] for listed in colleague.call("listing/own_surveys")]
        assert started == ([len(starters)] if has_it else []), started


with running_server():
    admin, crowd = signed_in("admin@example.com"), joined([f"P{n}" for n in range(CROWD)])
    run_survey(admin, crowd)
    race_for_places(admin, crowd)
    race_to_hand_over(admin, crowd)
