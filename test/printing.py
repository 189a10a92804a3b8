#!/usr/bin/env python3
"""Has Chromium print cards and slips from the built server, and counts the A4 pages. A scene's tab has print
styles, but no pages. The PDFs are left in tmp/. It's skipped if there's no Chromium."""
import base64
import contextlib
import datetime
import json
import os
import re
import shutil
import subprocess
import sys
import tempfile

from served import server_in, signed_in, wait_for

CHROMIUM = os.environ.get("CHROME_PATH") or shutil.which("chromium")
PDF_FOLDER = f"{os.path.dirname(__file__)}/../tmp"
PROSE = "Water each sack every morning, and pick the outer leaves once a week. " * 15

# The second is the tallest whose lines a card keeps, and the third has far more.
INSTRUCTIONS = [PROSE[:1000], ("Next:\n" * 11 + PROSE)[:1000], "Water it.\n" * 100]


class Browser:
    """Speaks the DevTools protocol over Chromium's pipes."""

    def __init__(self, process):
        self.process, self.sent, self.session = process, 0, {}
        tab = self.send("Target.createTarget", url="about:blank")
        self.session = self.send("Target.attachToTarget", flatten=True, **tab)

    def send(self, method, **params):
        self.sent += 1
        request = dict(self.session, id=self.sent, method=method, params=params)
        self.process.stdin.write(json.dumps(request).encode() + b"\0")
        self.process.stdin.flush()
        while True:
            message = json.loads(b"".join(iter(self.next_byte, b"\0")))
            if message.get("id") == self.sent:
                return message["result"]

    def next_byte(self):
        return self.process.stdout.read(1) or sys.exit("Chromium stopped")

    def value(self, expression):
        return self.send("Runtime.evaluate", expression=expression)["result"].get("value")

    def pages(self, url, sheets, name):
        """Prints a screen once it shows that many sheets, and returns how many pages that took."""
        self.value("document.body.replaceChildren()")
        self.send("Page.navigate", url=url)
        wait_for(lambda: self.value("document.querySelectorAll('.sheet').length") == sheets)
        pdf = base64.b64decode(self.send("Page.printToPDF", preferCSSPageSize=True)["data"])
        with open(f"{PDF_FOLDER}/{name}.pdf", "wb") as saved:
            saved.write(pdf)
        sizes = re.findall(rb"/MediaBox \[0 0 (\d+)\.?\d* (\d+)", pdf)
        assert set(sizes) == {(b"594", b"841")}, sizes  # A4, in points
        return len(sizes)


@contextlib.contextmanager
def chromium(folder):
    flags = ["--headless", "--no-sandbox", "--remote-debugging-pipe", f"--user-data-dir={folder}/web"]
    command = ["sh", "-c", 'exec "$@" 3<&0 4>&1 >/dev/null 2>&1', "sh", CHROMIUM, *flags]
    with subprocess.Popen(command, stdin=subprocess.PIPE, stdout=subprocess.PIPE) as process:
        yield Browser(process)  # It quits when its pipe is closed.


def trial_with_cards(admin, instructions):
    """The title and the households' names are as long and as wide as they can be."""
    day = str(datetime.date.today() + datetime.timedelta(days=7))
    details = dict(title="W" * 80, crop="Kale", pickup="Hall", instructions=instructions)
    trial = admin.call("trials/start", details=dict(details, join_by=day, reply_by=day))
    for name in ["Mfalme", "Ahadi", "Tosha"]:
        admin.call("seeds/add", trial_id=trial, lot=dict(name=name, packets=3))
    admin.call("trials/open", id=trial)
    for _ in range(3):
        admin.call("paper/enrol", trial_id=trial, details=dict(name="W" * 100, area="K", phone=""))
    return trial


def answer_and_close(admin, trial):
    """Each household has a different best, so all three varieties lead, and the slips are long."""
    for row in admin.call("households/list", trial_id=trial):
        admin.call("households/hand_over", trial_id=trial, seen=row["place"])
        number, letters = row["card"], row["place"]["letters"]
        blank = admin.call("cards/to_type_in", trial_id=trial, number=number)["entry"]
        ticks = dict(best=letters[number % 3], worst=letters[number - 1])
        edited = {"was": blank, "now": {**blank, "yield": ticks, "taste": ticks}}
        admin.call("cards/save", trial_id=trial, number=number, edited=edited)
    admin.call("trials/close", id=trial, seen_households=3, seen_answers=6)


def check_printing(port, browser):
    admin, site = signed_in(port, "admin"), f"http://127.0.0.1:{port}"
    for cookie in admin.cookie.split("; "):
        name, value = cookie.split("=", 1)
        browser.send("Network.setCookie", name=name, value=value, url=site, secure="__" in name)
    for number, instructions in enumerate(INSTRUCTIONS):
        trial = trial_with_cards(admin, instructions)
        paper = f"{site}/trials/{trial}/paper"
        assert browser.pages(f"{paper}/cards", 3, f"cards-{number}") == 3, instructions
        assert browser.pages(f"{paper}/blank", 1, f"blank-{number}") == 1, instructions

    answer_and_close(admin, trial)
    assert browser.pages(f"{paper}/slips?number=1", 1, "slip") == 1
    assert browser.pages(f"{paper}/slips", 3, "slips") <= 3


if not CHROMIUM:
    with open(os.environ["SKIP_FILE"], "w") as reason:
        reason.write("There's no Chromium.")
    sys.exit()
os.makedirs(PDF_FOLDER, exist_ok=True)
with tempfile.TemporaryDirectory(ignore_cleanup_errors=True) as folder:
    with server_in(folder) as port, chromium(folder) as browser:
        check_printing(port, browser)
