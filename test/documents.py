#!/usr/bin/env python3
"""Checks that no document that the server draws holds a spot that's still secret.

Documents are compressed, so one's length would tell a rival when their name matched a part of the
spot. `drawn_queries` in src/main.stet keeps it out, and only a built server draws anything.
"""
import json
import re

from support.server import joined, running, wait_for


def check_screens(ann, bo, chosen_format):
    pond_id = ann.call("ponds/create", name="Mill Pond")
    code = ann.call("ponds/one", id=pond_id)["invitation_code"]
    bo.call("invitations/accept", code=code)
    ann.call("hosting/set_format", id=pond_id, format=chosen_format)
    ann.call("rounds/start", id=pond_id)
    round_reply = ann.call("rounds/one", id=pond_id, number=1)
    [spot] = [player["spot"] for player in round_reply["players"] if player["is_you"]]

    # A document could have it in a query's result, or in the words of a screen.
    as_data = '"spot":' + json.dumps(spot, separators=(",", ":"))
    as_words = f"spot(,| on) {'ABCDEFG'[spot['column']]}{spot['row'] + 1}"

    pond = f"/ponds/{pond_id}"
    addresses = [f"{pond}/rounds/1", "/", pond, f"{pond}/scores", f"/join/{code}", "/account"]

    # A busy server may send a screen undrawn, so each is loaded a few times.
    for address in addresses * 5:
        # This shows that Ann is signed in and that screens are being drawn.
        wait_for(lambda: "Mill Pond" in ann.load(pond))

        document = ann.load(address).replace("\\", "")
        assert as_data not in document, f"{address} has Ann's spot in a query's result"
        assert not re.search(as_words, document), f"{address} shows Ann's spot"


with running():
    people = joined("Ann"), joined("Bo")
    for chosen_format in ["single_round", "match"]:
        check_screens(*people, chosen_format)
