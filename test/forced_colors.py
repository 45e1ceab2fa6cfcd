#!/usr/bin/env python3
"""In Chromium, the chart tells the same story in any colors. This reads it from the pixels."""
from built_server import joined, opened, running_server, signed_in
from chromium import open_tab

QUESTION = dict(
    title="Speeches",
    introduction="",
    wordings=dict(a="Allow?", b="Forbid?"),
    choices=[dict(id=0, label="Yes"), dict(id=1, label="No")],
    plan={},
)


def closed_survey(admin, crowd, question, answers):
    """`answers` has each wording's, with None for someone who abandons it."""
    survey = opened(admin, question)
    left = {question["wordings"][side]: list(answers[side]) for side in "ab"}
    for person in crowd:
        person.call("taking_part/start", id=survey)
        choice = left[person.call("viewing/survey_page", id=survey)["content"]["ballot"]["wording"]].pop()
        if choice is not None:
            person.call("taking_part/answer", id=survey, choice_id=choice)
    admin.call("research/close", id=survey)
    return survey


class Picture:
    def __init__(self, tab, scheme, forced):
        features = [dict(name="prefers-color-scheme", value=scheme), dict(name="forced-colors", value=forced)]
        tab.send("Emulation.setEmulatedMedia", features=features)
        tab.run("() => document.getAnimations().forEach(it => it.finish())")
        self.tab, self.color_at = tab, tab.picture()

    def boxes(self, selector):
        return self.tab.run("it => [...document.querySelectorAll(it)].map(it => it.getBoundingClientRect().toJSON())", selector)

    def differ(self, point, other):
        return max(abs(a - b) for a, b in zip(self.color_at(*point), self.color_at(*other))) > 40


def middle(box):
    return box["x"] + box["width"] / 2, box["y"] + box["height"] / 2


def read_gaps(picture):
    """Checks that each gap has its dot, its line and the zero mark, and returns which dots are filled."""
    filled = []
    for plot, line, dot in zip(*map(picture.boxes, [".plot", ".range", ".dot"]), strict=True):
        (zero, y), (x, _), paper = middle(plot), middle(dot), (plot["x"] + 5, plot["y"] + 1)
        assert any(picture.differ((zero + by, plot["y"] + 1), paper) for by in (-1, 0, 1)), "no zero mark"
        assert any(picture.differ((x, dot["y"] + by), paper) for by in (0, 1, 2)), "no dot"
        for end in (line["left"] + 2, line["right"] - 2):
            assert abs(end - x) < 9 or picture.differ((end, y), paper), "no line"
        filled.append(picture.differ((x, y), paper))
    return filled


def read_bars(picture):
    """Returns how far along its track each bar is drawn, to the nearest 5%."""
    lengths = []
    for track in picture.boxes(".track"):
        y, empty = middle(track)[1], (track["right"] - 4, middle(track)[1])
        drawn = [x for x in range(3, int(track["width"]) - 4) if picture.differ((track["x"] + x, y), empty)]
        lengths.append(5 * round(20 * max(drawn, default=0) / track["width"]))
    return lengths


def check_drawing_matches_words(picture):
    def texts(selector):
        return picture.tab.run("it => [...document.querySelectorAll(it)].map(it => it.ariaLabel ?? it.innerText)", selector)

    assert read_gaps(picture) == [verdict.startswith("Unlikely") for verdict in texts(".plot")]
    assert read_bars(picture) == [5 * round(int(percent[:-1]) / 5) for percent in texts(".percent")]
    for number in picture.boxes(".scale span"):
        (x, _), y = middle(number), number["bottom"] - 2
        assert any(picture.differ((x + by, y), (x + 4, y)) for by in (-1, 0, 1)), "no tick"
    for word in picture.boxes("mark"):
        assert any(
            picture.differ((middle(word)[0], word["bottom"] + by), (middle(word)[0], word["bottom"] + 8)) for by in (-1, 0, 1)
        ), "no marked word"


def check_thumbnails(picture):
    columns = [box for box in picture.boxes(".thumbnail span") if box["height"] > 0]
    assert len(columns) == 10, columns
    for column in columns:
        assert picture.differ(middle(column), (middle(column)[0], column["y"] - 3)), "no column"


with open_tab() as tab, running_server():
    admin, crowd = signed_in("admin@example.com"), joined([f"P{n}" for n in range(40)])
    tab.sign_in("admin@example.com")
    survey = closed_survey(admin, crowd, QUESTION, dict(a=[0] * 4 + [1] * 16, b=[0] * 17 + [1] * 3))
    tab.visit(f"/surveys/{survey}", "+65")
    for scheme in ["light", "dark"]:
        picture = Picture(tab, scheme, "active")
        assert read_gaps(picture) == [True, True, False]
        assert read_bars(picture) == [20, 85, 80, 15, 0, 0], read_bars(picture)

    # This has every kind of line, and gaps that are clear each way, unclear and zero.
    choices = [dict(id=number, label=label) for number, label in enumerate(["Yes", "Maybe", "No", "Never"])]
    planned = dict(QUESTION, choices=choices, plan=dict(outcome=dict(name="For", choice_ids=[0, 1])))
    answers = dict(a=[0] + [1] + [2] * 8 + [None] * 10, b=[0] * 15 + [1] * 4 + [2])
    survey = closed_survey(admin, crowd, planned, answers)
    for path, showing, check in [(f"/surveys/{survey}", "Gap", check_drawing_matches_words), ("/", "For", check_thumbnails)]:
        tab.visit(path, showing)
        for forced in ["none", "active"]:
            for scheme in ["light", "dark"]:
                check(Picture(tab, scheme, forced))
