#!/usr/bin/env python3
"""Checks St Orran's ending in a browser that refuses to copy, which a page test can't arrange."""
import json, sys

sys.dont_write_bytecode = True
from chromium import open_site

PACKED = "overcoat suit jumper scarf tie watch whisky bear kite floss novel ukulele".split()
LENT = ["suit", "overcoat", "kite", "watch", "suit", "whisky", "overcoat"]
REFUSE_TO_COPY = """
  Clipboard.prototype.writeText = () => Promise.reject(new DOMException("", "NotAllowedError"));
  Document.prototype.execCommand = () => false;
"""


def finished_week():
    """You go empty-handed every day, and lend whatever Bea asks for."""
    moves = ["take_last_bag", "begin_week"]
    for thing in LENT:
        moves += ["go_without", "tell_all", {"lend": PACKED.index(thing)}, "say_goodnight"]
    moves += ["part_ways", "go_without"]
    return json.dumps({"trip": "st_orran", "packed": PACKED, "is_checked_in": True, "moves": moves})


def wait_for(tab, selector, words):
    tab.until(f"document.querySelector({json.dumps(selector)})?.innerText.includes({json.dumps(words)})")


def main():
    save = f"localStorage.suitcase = {json.dumps(finished_week())};"
    with open_site(preload=save + REFUSE_TO_COPY) as (tab, address):
        tab.call("Page.navigate", url=address)
        tab.press("button", "Copy the story")
        wait_for(tab, ".toast", "This browser wouldn’t copy it.")
        tab.press("button", "Lose another suitcase")
        tab.press("dialog button", "Yes, pack again")
        tab.until("document.querySelector('.to-pack [role=status]')?.innerText == '0 of 12'")
        wait_for(tab, ".ticket[aria-pressed=true]", "Skarvøy")


main()
