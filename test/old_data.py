#!/usr/bin/env python3
"""Starts the built server on data that this release's rules wouldn't let it save.

The build of commit 8e6868f wrote old_data.zip. Wanjiru's trial has a soft hyphen for its title, its
crop, its pickup place and one variety's name. Ann marked her own packets as collected, and answered
for yield. Bo has only joined, with a soft hyphen for his name and his neighbourhood. Otieno has
been disabled, and his trial, Managu, takes sign-ups until 2999."""
import os
import tempfile
import zipfile

from served import server_in, signed_in

SOFT_HYPHEN = "\u00ad"


def carry_on(port):
    wanjiru, ann = signed_in(port, "wanjiru"), signed_in(port, "ann")
    trials = {it["details"]["title"]: it for it in ann.call("trials/list")}
    assert trials["Managu"]["phase"] == "paused", trials
    trial = trials[SOFT_HYPHEN]["id"]

    a, b, c = (it["letter"] for it in ann.call("growing/mine", trial_id=trial)["varieties"])
    ann.call("replies/answer", trial_id=trial, question="taste", seen=[], best=c, worst=a)
    findings = wanjiru.call("results/survey", trial_id=trial)["findings"]
    wins = [[(it["winner"], it["loser"]) for it in found["scores"]["wins"]] for found in findings]
    assert wins == [[(a, b), (a, c), (b, c)], [(b, a), (c, a), (c, b)]], wins

    seeds = wanjiru.call("seeds/list", trial_id=trial)
    [seed] = (it for it in seeds if it["lot"]["name"] == SOFT_HYPHEN)
    edited = dict(was=seed["lot"], now=dict(seed["lot"], name="Mfalme"))
    wanjiru.call("seeds/change", trial_id=trial, letter=seed["letter"], edited=edited)
    names = sorted(it["lot"]["name"] for it in wanjiru.call("seeds/list", trial_id=trial))
    assert names == ["Ahadi", "Mfalme", "Tosha"], names

    details = wanjiru.call("trials/details_to_edit", id=trial)
    mended = dict(details, title="Kale", crop="Kale", pickup="Hall")
    status, refusal = wanjiru.post("trials/change", id=trial, edited=dict(was=details, now=details))
    assert (status, refusal["field"]) == (400, "title"), refusal
    assert wanjiru.call("trials/change", id=trial, edited=dict(was=details, now=mended)) == mended

    [bo] = (it for it in wanjiru.call("households/list", trial_id=trial) if it["name"] != "Ann")
    assert bo["name"] == bo["area"] == SOFT_HYPHEN, bo
    wanjiru.call("households/hand_over", trial_id=trial, seen=bo["place"])
    assert (bo.get("card"), [found["from_paper"] for found in findings]) == (None, [0, 0]), bo

    plot = dict(name="Plot 7", area="Mathare", phone="")
    assert wanjiru.call("paper/enrol", trial_id=trial, details=plot) == 1
    wanjiru.call("trials/close", id=trial, seen_households=3, seen_answers=2)

    draft = wanjiru.call("trials/run_again", id=trial, details=mended)
    lots = [
        {it["lot"]["name"]: it["lot"]["packets"] for it in wanjiru.call("seeds/list", trial_id=id)}
        for id in (trial, draft)
    ]
    assert lots[0] == lots[1], lots


def close_with_invisible_name(port):
    wanjiru = signed_in(port, "wanjiru")
    [trial] = (it for it in wanjiru.call("trials/list") if it["is_mine"])
    wanjiru.call("trials/close", id=trial["id"], seen_households=2, seen_answers=1)
    before = wanjiru.call("trials/list")
    details = dict(trial["details"], title="Kale", crop="Kale", pickup="Hall")
    status, refusal = wanjiru.post("trials/run_again", id=trial["id"], details=details)
    assert status == 400 and "has no name that can be seen" in refusal["message"], refusal
    assert wanjiru.call("trials/list") == before


for scene in carry_on, close_with_invisible_name:
    with tempfile.TemporaryDirectory() as folder:
        zipfile.ZipFile(f"{os.path.dirname(__file__)}/old_data.zip").extractall(f"{folder}/data")
        with server_in(folder) as port:
            scene(port)
