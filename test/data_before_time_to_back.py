#!/usr/bin/env python3
"""Starts the built server on data that was saved before meetings had a time to back, and before
replies had their author's name.

The release of saved/0003 wrote support/data_before_time_to_back.tar.gz, for example accounts. Ann
asked "Why?", "How?" and "When?". Sam replied to the first. Dep replied to the second, and was then
entered as "Eastgate Trust", which that reply came to show. Bo is on the register, and hasn't
accepted."""

from support.built_server import Person, accept_invitation, running, signed_in, unpack_data


def authors(viewer, meeting_id):
    names = {}
    for card in viewer.call("board/listing", meeting_id=meeting_id)["cards"]:
        thread = viewer.call("board/thread", meeting_id=meeting_id, id=card["subject"]["id"])
        names[card["subject"]["wording"]["text"]] = [reply["author"] for reply in thread["replies"]]
    return names


unpack_data("data_before_time_to_back")

expected = {"Why?": ["Sam"], "How?": ["Eastgate Trust"], "When?": []}
with running():
    admin, ines, sam, ann = map(signed_in, ["admin", "ines", "sam", "ann"])
    [meeting] = ann.call("meetings/list")
    assert meeting["details"]["backing_period"] == "no_time", meeting
    assert authors(ann, meeting["id"]) == expected

    waiting = ann.call("board/listing", meeting_id=meeting["id"])["cards"][2]
    sam.call("replies/publish", seen=waiting["subject"], number=1, text="Soon.")
    expected["When?"] = ["Sam"]

    # Neither Sam's old reply nor his new one follows his account.
    [sam_id] = [person["id"] for person in admin.call("people/list") if person["name"] == "Sam"]
    admin.call("people/set_role", id=sam_id, role="shareholder")
    entry = {"name": "Northgate Nominees", "email": "sam@example.com", "shares": 50}
    ines.call("register/enter", meeting_id=meeting["id"], entry=entry)
    assert sam.call("account/me")["name"] == "Northgate Nominees"
    assert authors(ann, meeting["id"]) == expected

    Person().call("reset/send_link", email="bo@example.com")
    assert accept_invitation("bo").call("meetings/one", id=meeting["id"])["my_shares"] == 200

with running():
    assert authors(signed_in("ann"), meeting["id"]) == expected
