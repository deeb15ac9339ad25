#!/usr/bin/env python3
"""Starts the built server on data that was saved before there were groups.

The release of saved/0006 wrote support/data_before_groups.tar.gz, for example accounts, and showed
the figures below. Ann has 100 shares, Bo 200, Cy 300 and Fund 4,400."""

from support.built_server import running, signed_in, unpack_data

# Each question's status and backing, and who said yes and no to its latest reply.
AS_BEFORE = {
    "Bonus?": ["waiting", (2, 300)],
    "Pay?": ["waiting", (2, 500)],
    "Debt?": ["answered", (2, 4_700), (2, 4_700), (0, 0)],
    "Auditor?": ["returned", (3, 4_700), (2, 300), (1, 4_400)],
    "Climate?": ["unanswered", (2, 400), (1, 300), (1, 100)],
}


def pair(weight):
    return weight["people"], weight["shares"]


def sides(tally):
    return [pair(tally["yes"]), pair(tally["no"])]


def figures(cards):
    return {
        card["subject"]["wording"]["text"]: [card["status"], pair(card["backing"])]
        + (sides(card["latest"]["tally"]) if card.get("latest") else [])
        for card in cards
    }


unpack_data("data_before_groups")

with running():
    sam = signed_in("sam")
    [meeting] = sam.call("meetings/list")
    board = sam.call("board/listing", meeting_id=meeting["id"])
    assert figures(board["cards"]) == AS_BEFORE, board
    assert not board["groups"] and not any(card.get("group") for card in board["cards"])
    assert sides(sam.call("report/summary", meeting_id=meeting["id"])["overall"]) == [(5, 5_300), (4, 4_900)]

    waiting = [card["subject"]["id"] for card in board["cards"][:2]]
    group_id = sam.call("groups/make", meeting_id=meeting["id"], heading="Executive pay", question_ids=waiting)

with running():
    board = signed_in("ann").call("board/listing", meeting_id=meeting["id"])
    assert figures(board["cards"]) == AS_BEFORE, board
    assert pair(board["groups"][group_id]["backing"]) == (3, 600), board
