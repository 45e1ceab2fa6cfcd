#!/usr/bin/env python3
"""In Chromium, each typed text runs the way of its first letter, and the app's words keep their order."""
import re
import unicodedata

from built_server import joined, opened, running_server, signed_in
from chromium import open_tab

# Pasted text can bring direction marks that it never closes, or never opened.
PATTERNS = [
    "{hebrew} {latin} סוף!",
    "{latin} {hebrew} end!",
    "{latin} {hebrew} end!\u202e",
    "{hebrew} {latin} סוף!\u2067",
    "\u2069{hebrew} {latin} סוף!",
]

# Returns each block's letters, in the order that they were written, with where each is drawn.
LETTERS = """() => {
    const blocks = new Map(), walk = document.createTreeWalker(document.body, NodeFilter.SHOW_TEXT)
    while (walk.nextNode()) {
        const node = walk.currentNode, range = document.createRange()
        let block = node.parentElement
        if (!block.checkVisibility() || block.closest('textarea, .sr-only, .avatar')) continue
        while (['inline', 'contents'].includes(getComputedStyle(block).display)) block = block.parentElement
        if (!blocks.has(block)) blocks.set(block, [])
        for (const letter of node.data.matchAll(/[^\\s\\p{Cf}]/gu)) {
            range.setStart(node, letter.index)
            range.setEnd(node, letter.index + letter[0].length)
            const box = [...range.getClientRects()].findLast(it => it.width > 0)
            if (box) blocks.get(block).push([letter[0], box.x + box.width / 2, box.y + box.height / 2])
        }
    }
    return [...blocks.values()]
}"""


def letters_of(text):
    return "".join(it for it in text if not it.isspace() and unicodedata.category(it) != "Cf")


def is_hebrew(text):
    return unicodedata.bidirectional(next(it for it in text if it.isalpha())) == "R"


def from_the_left(text):
    """The positions of a typed text's letters, as they should be drawn. No two words in a row go against it."""
    words, at = [], 0
    for word in re.findall(r"\w+|\S", " ".join(map(letters_of, text.split()))):
        positions = list(range(at, at := at + len(word)))
        words.append(positions[::-1] if word.isalpha() and is_hebrew(word) else positions)
    return sum(words[::-1] if is_hebrew(text) else words, [])


typed_texts = {}  # by their letters, since an earlier check's may still be in a list


def check_order(tab, *texts):
    """Each of these has to be on the screen. Whatever wasn't typed has to run from the left."""
    typed_texts.update({letters_of(text): text for text in texts})
    unseen = set(texts)
    pieces = "|".join([*map(re.escape, sorted(typed_texts, key=len, reverse=True)), "."])
    for block in tab.run(LETTERS):
        written, expected = "".join(letter for letter, _, _ in block), []
        for piece in re.finditer(pieces, written):
            text = typed_texts.get(piece[0])
            unseen.discard(text)
            expected += [block[piece.start() + at] for at in (from_the_left(text) if text else [0])]
        for _, _, line in expected:
            drawn = [x for _, x, y in expected if abs(y - line) < 7]
            assert drawn == sorted(drawn), f"“{written}” is out of order at {tab.run('() => location.pathname')}"
    assert not unseen, unseen


def check_fields(tab, *texts):
    """A field's letters can't be measured, so this asks which way all of its lines run."""
    fields = tab.run("""() => [...document.querySelectorAll('input, textarea')]
        .map(it => [it.value, getComputedStyle(it).direction, getComputedStyle(it).unicodeBidi])""")
    for text in texts:
        [(direction, method)] = [rest for value, *rest in fields if value == text]
        assert direction == ("rtl" if is_hebrew(text) else "ltr") and method != "plaintext", text


def question_of(title, a, b, choices, **rest):
    choices = [dict(id=number, label=label) for number, label in enumerate(choices)]
    return dict(dict(title=title, introduction="", wordings=dict(a=a, b=b), choices=choices, plan={}), **rest)


def wording_of(person, survey):
    return person.call("viewing/survey_page", id=survey)["content"]["ballot"]["wording"]


def check_hebrew_survey(tab, admin, crowd):
    title, a, b = "סקר על Google היום", "האם Google טובה יותר?", "האם גוגל טובה יותר?"
    choices = ["כן, Google טובה!", "לא"]
    survey = opened(admin, question_of(title, a, b, choices))
    for number, person in enumerate(crowd[1:3], 1):
        person.call("taking_part/start", id=survey)
        tab.sign_in(f"p{number}@example.com")
        tab.visit(f"/surveys/{survey}", "Send my answer")
        check_order(tab, title, wording_of(person, survey), *choices)

    tab.sign_in("admin@example.com")
    tab.visit(f"/research/{survey}/edit", "Edit survey")
    check_order(tab, a, b)
    check_fields(tab, title, a, b, *choices)
    tab.visit(f"/surveys/{survey}", "Started")
    tab.click("Show the question", "Both groups choose from")
    check_order(tab, title, a, b, *choices)

    admin.call("research/close", id=survey)
    tab.visit(f"/surveys/{survey}", "Download CSV")
    check_order(tab, title, a, b, *choices)
    assert tab.run("() => [...document.querySelectorAll('mark')].map(it => it.innerText)") == ["Google", "גוגל"]


def check_hebrew_name(tab, sarah, crowd):
    a, b = "Is גוגל any better?", "Is גוגל any worse?"
    survey = opened(sarah, question_of("Search", a, b, ["Yes", "No"]))
    for person in crowd[1:3]:
        person.call("taking_part/start", id=survey)
    tab.sign_in("p1@example.com")
    tab.wait_for("2 started")
    check_order(tab, "שרה כהן")
    tab.visit(f"/surveys/{survey}", "Send my answer")
    check_order(tab, "שרה כהן", wording_of(crowd[1], survey))


def check_every_screen(tab, admin, crowd, number, pattern):
    """Goes through all that shows a typed text."""
    name, title, introduction, a, b, yes, no, outcome = texts = [
        pattern.format(hebrew=word, latin=latin + "abcde"[number])
        for word, latin in zip("שם כותרת מבוא ראשון שני כן לא תוצאה".split(), "NTIABYXO")
    ]
    typed_texts.update({letters_of(text): text for text in texts})
    [researcher] = joined([name], first=100 + number)
    email = promote(admin, 100 + number)
    question = question_of(title, a, b, [yes, no, "Maybe"], introduction=introduction)
    planned = dict(question, plan=dict(outcome=dict(name=outcome, choice_ids=[0, 1])))
    survey = opened(admin, planned)

    tab.sign_in("admin@example.com")
    tab.visit("/people", email)
    check_order(tab, name)
    tab.click("Invite someone", "Their name")
    tab.type("[name=name]", name)
    check_fields(tab, name)
    tab.visit(f"/surveys/{survey}", "Started")
    tab.click("Hand over", "colleague")
    tab.type("[name=email]", email)
    tab.click("Hand it over", "now has the survey")
    check_order(tab, name)

    tab.sign_in(email)
    check_order(tab, name, title, introduction)
    tab.visit("/research", "Written")
    check_order(tab, title)
    tab.visit(f"/surveys/{survey}", "Started")
    tab.click("Show the question", "Both groups choose from")
    check_order(tab, *texts)
    tab.click("Delete", "Delete it")
    check_order(tab, *texts)

    tab.visit(f"/research/{survey}/edit", "Edit survey")
    check_order(tab, a, b, yes, no)
    check_fields(tab, *texts[1:])
    tab.type("[aria-label='Choice 3']", yes)
    tab.click("Save", "is offered twice")
    check_order(tab, yes)
    tab.type(".side-a textarea", outcome)
    reworded = dict(planned, wordings=dict(a=title, b=b))
    researcher.call("research/rewrite", id=survey, change=dict(was=planned, now=reworded))
    tab.click("Save", "while you were editing")
    check_order(tab, title, outcome)
    researcher.call("research/rewrite", id=survey, change=dict(was=reworded, now=planned))

    deleted = researcher.call("research/create", question=question)
    tab.visit(f"/research/{deleted}/edit", "Edit survey")
    tab.type(".side-a textarea", outcome)
    researcher.call("research/delete", seen=dict(id=deleted, question=question))
    tab.click("Show what I typed", "Discard")
    check_order(tab, outcome)

    unplanned = opened(researcher, question)
    tab.sign_in("p1@example.com")
    tab.visit(f"/surveys/{survey}", "There's one question")
    check_order(tab, name, title, introduction)
    tab.click("Start", "Send my answer")
    check_order(tab, wording_of(crowd[1], survey), yes, no)
    crowd[1].call("taking_part/answer", id=survey, choice_id=0)
    tab.wait_for("You answered")
    check_order(tab, yes)

    for closed, named in [(survey, outcome), (unplanned, yes)]:
        for person in crowd:
            person.call("taking_part/start", id=closed)
            if (person, closed) != (crowd[1], survey):
                person.call("taking_part/answer", id=closed, choice_id=0 if wording_of(person, closed) == a else 2)
        researcher.call("research/close", id=closed)
        tab.visit(f"/surveys/{closed}", "The wording moved")
        check_order(tab, name, title, a, b, yes, no, named)

    tab.visit("/", "Latest results")
    check_order(tab, name, title, outcome, yes)
    tab.visit("/results", "Finding")
    check_order(tab, name, title, outcome, yes)
    tab.click("Researcher", "Researcher")
    tab.run("name => document.querySelector(`input[aria-label='${name}']`).click()", name)
    tab.wait_for("Reset")
    check_order(tab, name)


def promote(admin, number):
    email = f"p{number}@example.com"
    [account] = [it for it in admin.call("people/list") if it["email"] == email]
    admin.call("people/set_role", id=account["id"], role="researcher")
    return email


with open_tab() as tab, running_server():
    admin, crowd = signed_in("admin@example.com"), joined(["שרה כהן"] + [f"P{n}" for n in range(19)])
    promote(admin, 0)
    check_hebrew_survey(tab, admin, crowd)
    check_hebrew_name(tab, crowd[0], crowd)
    for number, pattern in enumerate(PATTERNS):
        check_every_screen(tab, admin, crowd, number, pattern)
