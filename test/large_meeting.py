#!/usr/bin/env python3
"""Runs a large meeting on the built server: 200 questions, a shareholder who asks as many as he
can, and then a register file of the largest size. The inspector takes off someone who backs every
question, and the secretary then replies to the largest groups.
The totals have to come out right, with no call refused for taking too long or too much memory."""

import time

from support.built_server import Refused, accept_invitation, running, signed_in

QUESTIONS = 200
LARGEST_FILE = 1_000_000


def largest_register():
    """Returns the file and its number of shareholders. The nth of them has n shares."""
    lines = ["Name,Email,Shares\n"]
    size = len(lines[0])
    while True:
        number = len(lines)
        line = f"Holder {number},holder{number}@example.com,{number}\n"
        if size + len(line) > LARGEST_FILE:
            return "".join(lines), number - 1
        lines.append(line)
        size += len(line)


def flood(asker, meeting_id):
    """Asks until that's refused, and returns how many got in. JSON spends six bytes on each of these
    characters, so 20,000 such questions are more than one reply has the memory for."""
    wording = {"text": "\x01" * 300, "background": "\x01" * 2_000}
    for asked in range(20_000):
        try:
            asker.call("questions/ask", meeting_id=meeting_id, wording=wording)
        except Refused as refusal:
            assert refusal.status == 403, refusal
            return asked
    return 20_000


def timed(label, work):
    start = time.monotonic()
    result = work()
    print(f"{label}: {time.monotonic() - start:.2f} s")
    return result


def overfill_register(inspector, meeting_id):
    """Enters more shares than an index can add up. Whatever is accepted has to be counted."""
    entered = 0
    for batch in range(3):
        lines = [f"H,{batch}.{number}@example.com,{10**12}\n" for number in range(25_000)]
        try:
            entered += inspector.import_file(meeting_id, "Name,Email,Shares\n" + "".join(lines))
        except Refused as refusal:
            assert refusal.status == 400, refusal
    totals = inspector.call("meetings/one", id=meeting_id)["register"]
    assert totals == {"people": entered, "shares": entered * 10**12}, totals


def take_off_backer(inspector, meeting_id, cards, backer, backer_id):
    """Has a holder of 7 shares back every question, and then takes them off the register."""
    for card in cards:
        backer.call("questions/set_backed", seen=card["subject"], is_backed=True)

    def backings():
        return [card["backing"] for card in inspector.call("board/listing", meeting_id=meeting_id)["cards"]]

    assert backings() == [{"people": 2, "shares": card["backing"]["shares"] + 7} for card in cards]
    removal = {"meeting_id": meeting_id, "holder_id": backer_id, "seen": 7}
    timed(f"taking off a backer of {len(cards)}", lambda: inspector.call("register/remove", **removal))
    assert backings() == [card["backing"] for card in cards]


def reply_in_groups(meeting_id, subjects):
    """Puts the flood's questions in groups of 20, and gives each the longest reply."""
    signed_in("admin").call("people/invite", name="Sam", email="sam@example.com", role="secretary")
    sam = accept_invitation("sam")
    lineups = []
    for start in range(0, len(subjects), 20):
        twenty = subjects[start : start + 20]
        ids = [subject["id"] for subject in twenty]
        group_id = sam.call("groups/make", meeting_id=meeting_id, heading="\x01" * 100, question_ids=ids)
        lineups.append({"id": group_id, "subjects": twenty})

    groups = timed("the secretary's list", lambda: sam.call("board/desk", meeting_id=meeting_id))["groups"]
    assert [group["backing"] for group in groups.values()] == [{"people": 1, "shares": 1}] * len(lineups)
    text = "\x01" * 5_000
    for lineup in lineups:
        sam.call("replies/publish_to_group", seen=lineup, text=text)
        threads = sam.call("board/group", meeting_id=meeting_id, id=lineup["id"])["threads"]
        assert [thread["replies"][0]["text"] for thread in threads] == [text] * 20


def run_meeting():
    signed_in("admin").call("people/invite", name="Ines", email="ines@example.com", role="inspector")
    ines = accept_invitation("ines")
    far_off = "2100-01-01T00:00:00Z"
    details = {"company": "Tern", "title": "AGM", "starts_at": far_off, "questions_close_at": far_off}
    meeting_id = ines.call("meetings/add", details=details)
    entry = {"name": "Ann", "email": "ann@example.com", "shares": 10**12}
    ines.call("register/enter", meeting_id=meeting_id, entry=entry)
    ann = accept_invitation("ann")
    for number in range(QUESTIONS):
        ann.call("questions/ask", meeting_id=meeting_id, wording={"text": f"Why {number}?"})

    entry = {"name": "Mal", "email": "mal@example.com", "shares": 1}
    ines.call("register/enter", meeting_id=meeting_id, entry=entry)
    flooded = flood(accept_invitation("mal"), meeting_id)

    entry = {"name": "Bo", "email": "bo@example.com", "shares": 7}
    ines.call("register/enter", meeting_id=meeting_id, entry=entry)
    bo = accept_invitation("bo")

    text, count = largest_register()
    assert timed(f"importing {count}", lambda: ines.import_file(meeting_id, text)) == count
    register = timed("the register", lambda: ines.call("register/list", meeting_id=meeting_id))
    assert len(register["holders"]) == count + 3
    cards = timed("the board", lambda: ann.call("board/listing", meeting_id=meeting_id)["cards"])
    assert len(cards) == QUESTIONS + flooded
    report = timed("the report", lambda: ann.call("report/summary", meeting_id=meeting_id))
    assert len(report["cards"]) == len(cards)
    [bo_id] = [holder["id"] for holder in register["holders"] if holder["name"] == "Bo"]
    take_off_backer(ines, meeting_id, cards, bo, bo_id)
    totals = ann.call("meetings/one", id=meeting_id)["register"]
    assert totals == {"people": count + 2, "shares": 10**12 + 1 + count * (count + 1) // 2}, totals

    reply_in_groups(meeting_id, [card["subject"] for card in cards[QUESTIONS:]])
    overfill_register(ines, ines.call("meetings/add", details=details))


with running():
    run_meeting()
