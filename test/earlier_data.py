#!/usr/bin/env python3
"""Starts the built server on data that the release at commit 446d76c saved.

At Mill Pond, Bo left round 1, which was called off, and came back. He left round 2 as well, which
Ann and a person called Frog played to a tie. It's Frog's turn in round 3.
"""
import pathlib
import tarfile

from support.server import running, signed_in

with tarfile.open(pathlib.Path(__file__).parent / "support/earlier_data.tar.gz") as archive:
    archive.extractall()

with running():
    ann, frog = signed_in("Ann"), signed_in("Frog")
    [pond] = frog.call("ponds/mine")

    def standings():
        rows = ann.call("scores/of_pond", id=pond["id"])["standings"]
        return [(row["name"], row["wins"], row["bullseyes"], row["played"]) for row in rows]

    assert standings() == [("Ann", 2, 0, 2), ("Frog", 1, 0, 1), ("Bo", 0, 0, 2)], standings()

    frog.call("turns/fold", seen=pond["round"]["turn"], lily="gold", instruction="drift")

    # A round that the earlier release began has a list of new petals too.
    def new_petals(person):
        return person.call("rounds/one", id=pond["id"], number=3)["new_petals"]

    gold_layer = len(pond["round"]["lilies"][1]["petals"])
    assert new_petals(ann) == [{"lily": "gold", "layer": gold_layer}], new_petals(ann)
    assert new_petals(frog) == [], new_petals(frog)

    # Saving the name as it is isn't a renaming.
    for name in ["Frog", "Toad"]:
        assert frog.call("account/rename", name={"was": "Frog", "now": name}) == name

    assert standings()[1] == ("Toad", 1, 0, 1), standings()

    # The pond is on single rounds, and a match takes up its numbering.
    seen = ann.call("ponds/one", id=pond["id"])
    assert seen["format"] == "single_round", seen
    assert ann.call("scores/of_pond", id=pond["id"])["matches"] == []
    frog.call("invitations/leave", id=pond["id"])
    frog.call("invitations/accept", code=seen["invitation_code"])
    ann.call("hosting/set_format", id=pond["id"], format="match")
    assert ann.call("rounds/start", id=pond["id"]) == 4
    [card] = ann.call("scores/of_pond", id=pond["id"])["matches"]
    assert (card["number"], card["first_round"], card["is_over"]) == (1, 4, False), card
