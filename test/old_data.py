#!/usr/bin/env python3
"""Starts the built server on data that this release's rules wouldn't let it save.

The build of commit 8e6868f wrote old_data.zip. Wanjiru's trial has a soft hyphen for its title, its
crop, its pickup place and one variety's name. Ann marked her own packets as collected, and answered
for yield. Bo has only joined, with a soft hyphen for his name and his neighbourhood. Otieno has
been disabled, and his trial, Managu, takes sign-ups until 2999.

The build of commit 3c5b7cc wrote old_names.zip. The admin's running trial has U+FFFC for its title,
for one variety's name, and for card 1's name and neighbourhood. Its other varieties are Mfalme, and
Mfalme followed by U+FFFC."""
import os
import tempfile
import zipfile

from served import server_in, signed_in

SOFT_HYPHEN = "\u00ad"
NO_PICTURE = "\ufffc"


def carry_on(port):
    wanjiru, ann = signed_in(port, "wanjiru"), signed_in(port, "ann")
    trials = {it["details"]["title"]: it for it in ann.call("trials/list")}
    assert trials["Managu"]["phase"] == "paused", trials
    trial = trials[SOFT_HYPHEN]["id"]

    a, b, c = (it["letter"] for it in ann.call("growing/mine", trial_id=trial)["varieties"])
    ann.call("replies/answer", trial_id=trial, question="taste", seen=[], best=c, worst=a)
    findings = wanjiru.call("results/survey", trial_id=trial)["findings"]
    wins = [[(it["winner"], it["loser"]) for it in found["scores"]["wins"]] for found in findings]
    assert wins == [[(a, b), (a, c), (b, c)], [(b, a), (c, a), (c, b)]], wins

    seeds = wanjiru.call("seeds/list", trial_id=trial)
    [seed] = (it for it in seeds if it["lot"]["name"] == SOFT_HYPHEN)
    edited = dict(was=seed["lot"], now=dict(seed["lot"], name="Mfalme"))
    wanjiru.call("seeds/change", trial_id=trial, letter=seed["letter"], edited=edited)
    names = sorted(it["lot"]["name"] for it in wanjiru.call("seeds/list", trial_id=trial))
    assert names == ["Ahadi", "Mfalme", "Tosha"], names

    details = wanjiru.call("trials/details_to_edit", id=trial)
    mended = dict(details, title="Kale", crop="Kale", pickup="Hall")
    status, refusal = wanjiru.post("trials/change", id=trial, edited=dict(was=details, now=details))
    assert (status, refusal["field"]) == (400, "title"), refusal
    assert wanjiru.call("trials/change", id=trial, edited=dict(was=details, now=mended)) == mended

    [bo] = (it for it in wanjiru.call("households/list", trial_id=trial) if it["name"] != "Ann")
    assert bo["name"] == bo["area"] == SOFT_HYPHEN, bo
    wanjiru.call("households/hand_over", trial_id=trial, seen=bo["place"])
    assert (bo.get("card"), [found["from_paper"] for found in findings]) == (None, [0, 0]), bo

    plot = dict(name="Plot 7", area="Mathare", phone="")
    assert wanjiru.call("paper/enrol", trial_id=trial, details=plot) == 1
    wanjiru.call("trials/close", id=trial, seen_households=3, seen_answers=2)

    draft = wanjiru.call("trials/run_again", id=trial, details=mended)
    lots = [
        {it["lot"]["name"]: it["lot"]["packets"] for it in wanjiru.call("seeds/list", trial_id=id)}
        for id in (trial, draft)
    ]
    assert lots[0] == lots[1], lots


def close_with_invisible_name(port):
    wanjiru = signed_in(port, "wanjiru")
    [trial] = (it for it in wanjiru.call("trials/list") if it["is_mine"])
    wanjiru.call("trials/close", id=trial["id"], seen_households=2, seen_answers=1)
    before = wanjiru.call("trials/list")
    details = dict(trial["details"], title="Kale", crop="Kale", pickup="Hall")
    status, refusal = wanjiru.post("trials/run_again", id=trial["id"], details=details)
    assert status == 400 and "has no name that can be seen" in refusal["message"], refusal
    assert wanjiru.call("trials/list") == before


def rename_pictures(port):
    admin = signed_in(port, "admin")
    [trial] = (it["id"] for it in admin.call("trials/list"))
    for old, new in (NO_PICTURE, "Ahadi"), ("Mfalme" + NO_PICTURE, "Tosha"):
        [seed] = (it for it in admin.call("seeds/list", trial_id=trial) if it["lot"]["name"] == old)
        edited = dict(was=seed["lot"], now=dict(seed["lot"], name=new))
        admin.call("seeds/change", trial_id=trial, letter=seed["letter"], edited=edited)
    names = sorted(it["lot"]["name"] for it in admin.call("seeds/list", trial_id=trial))
    assert names == ["Ahadi", "Mfalme", "Tosha"], names

    [plot] = admin.call("households/list", trial_id=trial)
    assert plot["name"] == plot["area"] == NO_PICTURE, plot
    admin.call("households/hand_over", trial_id=trial, seen=plot["place"])
    admin.call("trials/close", id=trial, seen_households=1, seen_answers=0)


SCENES = {carry_on: "old_data", close_with_invisible_name: "old_data", rename_pictures: "old_names"}
for scene, name in SCENES.items():
    with tempfile.TemporaryDirectory() as folder:
        zipfile.ZipFile(f"{os.path.dirname(__file__)}/{name}.zip").extractall(f"{folder}/data")
        with server_in(folder) as port:
            scene(port)
