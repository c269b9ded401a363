#!/usr/bin/env python3
"""Prints the built page to a PDF, and reads it back. A page test only switches the styles."""
import os
import re
import sys

sys.dont_write_bytecode = True
from lib import chromium, pdf

with chromium.open_site(os.environ["SITE"]) as tab:
    tab.visit(1400, 1000)
    tab.click("Job")
    tab.click("Start a new job")
    tab.fill_in("Deck width", "20")
    tab.click("Fill the rest")
    tab.click("Shopping list")

    # Only on the cut list is a number followed by a board and its length, as in #1 A (16').
    printed = [int(number) for number in re.findall(r"#(\d+)[A-Z]+\d*\(", pdf.text_of(tab.print()))]
    assert printed == list(range(1, 87)), f"{len(printed)} of 86 cuts were printed"
