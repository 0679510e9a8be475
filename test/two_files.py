#!/usr/bin/env -S python3 -B
"""Chooses two files at once in the built site, which a page test can't do."""

import json
import os
import unittest

from support import chromium
from support.books import BOOK, octavo


def limited_to(limit):
    return octavo(book={**BOOK, "limit": limit})


class TwoFiles(unittest.TestCase):
    def test_the_second_waits_and_is_compared_with_what_the_first_left(self):
        with chromium.open_tab(os.environ["SITE"]) as tab:
            tab.show({"exhibits": [limited_to(120)], "next_id": 2})
            tab.click("All books")
            tab.evaluate(f"""
                const chosen = new DataTransfer(), input = {tab.find("input[type=file]", "")}
                for (const book of {json.dumps([limited_to(110), limited_to(100)])})
                  chosen.items.add(new File([JSON.stringify([book])], "books.json"))
                input.files = chosen.files
                input.dispatchEvent(new Event("change", {{ bubbles: true }}))""")

            for mine, theirs in [(120, 110), (110, 100)]:
                tab.find(".question td:nth-child(2)", f"{mine}°")
                tab.find(".question td:nth-child(3)", f"{theirs}°")
                self.assertFalse(tab.evaluate("Boolean(document.querySelector('.question :checked'))"))
                tab.click("Take the file’s")
                tab.click("Confirm")
                tab.find(".verdict", f"of the {theirs}° allowed")


if __name__ == "__main__":
    unittest.main()
