#!/usr/bin/env python3
"""Prints the built page to a PDF, and reads it back. A page test only switches the styles.

Whatever the screen shows, a printout has every line of every list, once.
"""
import itertools
import json
import os
import re
import sys

sys.dont_write_bytecode = True
from lib import chromium, pdf

LISTS = ["Shopping list", "Board by board", "Cut list"]
DESKTOP, PHONE = (1400, 1000), (390, 800)
failures = []


def new_job(tab, window, length, width):
    tab.visit(*window)
    tab.click("Job")
    tab.click("Start a new job")
    tab.fill_in("Deck length", length)
    tab.fill_in("Deck width", width)


def check_printout(tab, situation, by_button=False):
    plan = tab.run("JSON.parse(localStorage['deck-project']).plan")
    lengths = {board["length"] for _, board in plan["boards"] if board["origin"] == "to_buy"}
    assert len(plan["pieces"]) > 80, "a shorter list might all be drawn on the screen"

    # The drawing's wood grain takes up no room, and is most of the time that printing takes.
    tab.run("document.querySelector('#grain')?.remove()")
    text = pdf.text_of(tab.print_by_button() if by_button else tab.print())

    # Only on the cut list is a number followed by a board and its length, as in #1 A (16').
    numbers = [int(number) for number in re.findall(r"#(\d+)[A-Z]+\d*\(", text)]
    if sorted(numbers) != list(range(1, len(plan["pieces"]) + 1)):
        failures.append(f"{situation}: {len(numbers)} of {len(plan['pieces'])} cuts")

    for kind, printed, wanted in [
        ("boards", len(re.findall(r"usedwhole|=\d", text)), len(plan["boards"])),
        ("lengths to buy", text.count("deckboard,"), len(lengths)),
    ]:
        if printed != wanted:
            failures.append(f"{situation}: {printed} of {wanted} {kind}")


def job_with_many_lengths():
    """Only a file can bring so long a shopping list."""
    deck = {"length": 768, "width": 7680, "board_width": 48, "gap": 0}
    boards = [[row, {"length": 1536 + 8 * row, "origin": "to_buy"}] for row in range(120)]
    pieces = [{"span": {"row": row, "from": 0, "to": 3}, "board": row} for row in range(120)]
    return json.dumps({"plan": {"deck": deck, "boards": boards, "pieces": pieces}, "offers": []})


with chromium.open_site(os.environ["SITE"]) as tab:
    for window, history in itertools.product([DESKTOP, PHONE], ["filled", "filled unseen", "scrolled"]):
        new_job(tab, window, "24", "20")
        if history == "filled unseen":
            tab.click("Shopping list")
        tab.click("Fill the rest")

        for title in LISTS:
            if history == "scrolled":
                tab.click("Cut list")
                tab.scroll_halfway(".cut-table")
            tab.click(title)
            check_printout(tab, f"{title}, {history}, {window[0]} pixels")

    new_job(tab, DESKTOP, "60", "40")
    tab.click("Fill the rest")
    for title in LISTS:
        tab.click(title)
        check_printout(tab, f"{title}, 60' by 40'")

    tab.visit(*DESKTOP, job=job_with_many_lengths())
    for title in reversed(LISTS):
        tab.click(title)
        check_printout(tab, f"{title}, 120 lengths to buy")

with chromium.open_site(os.environ["SITE"], with_print_dialog=True) as tab:
    tab.visit(*DESKTOP, job=job_with_many_lengths())
    for title in ["Cut list", "Shopping list"]:
        tab.click(title)
        check_printout(tab, f"{title}, by the Print button", by_button=True)

sys.exit("\n".join(failures) or None)
