#!/usr/bin/env python3
"""Has Chromium print cards and slips from the built server, counts the A4 pages and looks for
text that's cut or broken. A scene's tab has print styles, but no pages.
The PDFs are left in tmp/. It's skipped if there's no Chromium."""
import base64
import contextlib
import json
import os
import random
import re
import shutil
import subprocess
import sys
import tempfile

from served import close_trial, open_trial, server_in, signed_in, wait_for

CHROMIUM = os.environ.get("CHROME_PATH") or shutil.which("chromium")
PDF_FOLDER = f"{os.path.dirname(__file__)}/../tmp"
PRINTED_WIDTH = 703  # A4 less its margins, in pixels
PROSE = "Water each sack every morning, and pick the outer leaves once a week. " * 15

# The second is the tallest whose lines a card keeps, and the third has far more.
INSTRUCTIONS = [PROSE[:1000], ("Next:\n" * 11 + PROSE)[:1000], "Water it.\n" * 100]
INSTRUCTIONS += [it.upper() for it in INSTRUCTIONS]
WIDE_LETTERS = ("W\n" * 11 + "W" * 1000)[:1000]
WIDE_PICTURES = ("🌱\n" * 11 + "🌱💧 " * 400)[:1000]
VARIETIES = ["Mfalme", "Tosha", "Kanzira"]

# Each variety's name on the screen, and how many lines it takes.
NAMES = """[...document.querySelectorAll('.name')].map(element => {
    const text = document.createRange();
    text.selectNodeContents(element);
    return [element.textContent, text.getClientRects().length];
})"""

# The card's text that doesn't all show, and whether that ends in an ellipsis.
CUT = """[...document.querySelectorAll('.sheet, .sheet *')]
    .map(element => [element, getComputedStyle(element)])
    .filter(([it, style]) => style.overflowY != 'visible' && it.scrollHeight > it.clientHeight + 4)
    .map(([it, style]) => [it.textContent, style.webkitLineClamp != 'none'])"""

# With a line break wherever the card or the overview keeps one.
INSTRUCTIONS_SHOWN = "document.querySelector('.typed')?.innerText"


class Browser:
    """Speaks the DevTools protocol over Chromium's pipes."""

    def __init__(self, process):
        self.process, self.sent, self.session = process, 0, {}
        tab = self.send("Target.createTarget", url="about:blank")
        self.session = self.send("Target.attachToTarget", flatten=True, **tab)

    def send(self, method, **params):
        self.sent += 1
        request = dict(self.session, id=self.sent, method=method, params=params)
        self.process.stdin.write(json.dumps(request).encode() + b"\0")
        self.process.stdin.flush()
        while True:
            message = json.loads(b"".join(iter(self.next_byte, b"\0")))
            if message.get("id") == self.sent:
                return message["result"]

    def next_byte(self):
        return self.process.stdout.read(1) or sys.exit("Chromium stopped")

    def value(self, expression):
        reply = self.send("Runtime.evaluate", expression=expression, returnByValue=True)
        return reply["result"].get("value")

    def show(self, url, sheets, width, media="screen"):
        """Opens a screen, and waits until it has that many sheets."""
        size = dict(width=width, height=800, deviceScaleFactor=1, mobile=False)
        self.send("Emulation.setDeviceMetricsOverride", **size)
        self.send("Emulation.setScrollbarsHidden", hidden=True)
        self.send("Emulation.setEmulatedMedia", media=media)
        self.value("document.body.replaceChildren()")
        self.send("Page.navigate", url=url)
        wait_for(lambda: self.value("document.querySelectorAll('.sheet').length") == sheets)

    def pages(self, url, sheets, name):
        """Prints a screen and returns how many pages that took. It's left laid out as it printed."""
        self.show(url, sheets, PRINTED_WIDTH, media="print")
        pdf = base64.b64decode(self.send("Page.printToPDF", preferCSSPageSize=True)["data"])
        with open(f"{PDF_FOLDER}/{name}.pdf", "wb") as saved:
            saved.write(pdf)
        sizes = re.findall(rb"/MediaBox \[0 0 (\d+)\.?\d* (\d+)", pdf)
        assert set(sizes) == {(b"594", b"841")}, sizes  # A4, in points
        return len(sizes)


@contextlib.contextmanager
def chromium(folder):
    flags = ["--headless", "--no-sandbox", "--remote-debugging-pipe", f"--user-data-dir={folder}/web"]
    command = ["sh", "-c", 'exec "$@" 3<&0 4>&1 >/dev/null 2>&1', "sh", CHROMIUM, *flags]
    with subprocess.Popen(command, stdin=subprocess.PIPE, stdout=subprocess.PIPE) as process:
        yield Browser(process)  # It quits when its pipe is closed.


def trial_with_cards(admin, instructions, title="W" * 80, name="W" * 100, varieties=VARIETIES):
    trial = open_trial(admin, varieties, 3, title, instructions)
    for _ in range(3):
        admin.call("paper/enrol", trial_id=trial, details=dict(name=name, area="K", phone=""))
    return trial


def answer_and_close(admin, trial):
    """Each household has a different best, so all three varieties lead, and the slips are long."""
    for row in admin.call("households/list", trial_id=trial):
        admin.call("households/hand_over", trial_id=trial, seen=row["place"])
        number, letters = row["card"], row["place"]["letters"]
        blank = admin.call("cards/to_type_in", trial_id=trial, number=number)["entry"]
        ticks = dict(best=letters[number % 3], worst=letters[number - 1])
        edited = {"was": blank, "now": {**blank, "yield": ticks, "taste": ticks}}
        admin.call("cards/save", trial_id=trial, number=number, edited=edited)
    close_trial(admin, trial)


def check_printing(admin, site, browser):
    for number, instructions in enumerate(INSTRUCTIONS):
        trial = trial_with_cards(admin, instructions)
        paper = f"{site}/trials/{trial}/paper"
        assert browser.pages(f"{paper}/cards", 3, f"cards-{number}") == 3, instructions
        assert browser.value(CUT) == [], instructions
        assert browser.pages(f"{paper}/blank", 1, f"blank-{number}") == 1, instructions

    answer_and_close(admin, trial)
    assert browser.pages(f"{paper}/slips?number=1", 1, "slip") == 1
    assert browser.pages(f"{paper}/slips", 3, "slips") <= 3


def check_lines_of_instructions(admin, site, browser):
    """A card keeps 12 lines and runs 13 together. The overview keeps them all."""
    for count, separator in (12, "\n"), (13, " "):
        steps = [f"Step {number + 1}." for number in range(count)]
        trial = trial_with_cards(admin, "\n".join(steps), "Long rains kale", "Plot 7")
        assert browser.pages(f"{site}/trials/{trial}/paper/cards?number=1", 1, "steps") == 1, count
        assert browser.value(INSTRUCTIONS_SHOWN) == separator.join(steps), count
        browser.show(f"{site}/trials/{trial}", 0, 1200)
        assert wait_for(lambda: browser.value(INSTRUCTIONS_SHOWN)) == "\n".join(steps), count


def check_wide_cards(admin, site, browser):
    for card in (WIDE_LETTERS,), (WIDE_PICTURES, "Long rains kale", "Plot 7"):
        trial = trial_with_cards(admin, *card)
        assert browser.pages(f"{site}/trials/{trial}/paper/cards", 3, "wide") == 3, card
        assert browser.value(CUT) == [], card


def check_any_card(admin, site, browser):
    """Whatever is typed takes one page, and only what was typed may be cut short."""
    draw = random.Random(1)
    pieces = ["W", "m", "@", "🌱", "菜", "\u2e3b", "\u2031", "\t", "\r", "\u2028", "W" * 26 + " "]
    pieces += ["e" + "\u0301" * 9, "\ufdfd", "\u0bf5", "Water it. "]

    def text(size, lines=0):
        used = draw.sample(pieces, draw.randint(1, 3))
        return ("W\n" * lines + "W" + "".join(draw.choices(used, k=size)))[:size]

    cards = [(text(1000, draw.choice([0, 11, 12])), text(80), text(100)) for _ in range(12)]
    widest = (("W\n" * 11 + "\u2031" * 1000)[:1000], "\u2031" * 80, "\u2031" * 100)
    for card in [widest, *cards]:
        trial = trial_with_cards(admin, *card)
        assert browser.pages(f"{site}/trials/{trial}/paper/cards?number=1", 1, "any") == 1, card
        for cut, has_dots in browser.value(CUT):
            assert has_dots and cut.split() in (typed.split() for typed in card), card


def check_slip_on_phone(admin, site, browser):
    """A name that's too long for the screen has to break, but mustn't break the others."""
    for varieties in VARIETIES, ["Thousandheaded", "Siku", "Ahadi"], ["W" * 80, "Siku", "Kanzira"]:
        trial = trial_with_cards(admin, "", "Long rains kale", "Plot 7", varieties)
        answer_and_close(admin, trial)
        for width in 360, 412, 490, 700:
            browser.show(f"{site}/trials/{trial}/paper/slips?number=1", 1, width)
            broken = {name for name, lines in browser.value(NAMES) if lines > 1}
            assert broken <= {"W" * 80}, (broken, width)
            assert browser.value("document.documentElement.scrollWidth") == width, varieties


if not CHROMIUM:
    with open(os.environ["SKIP_FILE"], "w") as reason:
        reason.write("There's no Chromium.")
    sys.exit()
os.makedirs(PDF_FOLDER, exist_ok=True)
with tempfile.TemporaryDirectory(ignore_cleanup_errors=True) as folder:
    with server_in(folder) as port, chromium(folder) as browser:
        admin, site = signed_in(port, "admin"), f"http://127.0.0.1:{port}"
        for cookie in admin.cookie.split("; "):
            name, value = cookie.split("=", 1)
            browser.send("Network.setCookie", name=name, value=value, url=site, secure="__" in name)
        for check in (
            check_printing,
            check_lines_of_instructions,
            check_wide_cards,
            check_any_card,
            check_slip_on_phone,
        ):
            check(admin, site, browser)
