#!/usr/bin/env -S python3 -B
"""Leaves the desk for another address, and comes back.

A browser keeps the page alive for its Back button, where a page test would load it afresh.
"""
from parts.chromium import Tab, site_in_chromium


def open_desk(browser, site):
    tab = Tab(browser)
    tab.visit(f"{site}icon.svg")
    tab.visit(site)
    tab.click("Bookseller", "Start your own shop", "Keep the sample's list of books")
    for field, text in [("Shop's name", "Owl"), ("Desk code", "4321"), ("The code again", "4321")]:
        tab.type(field, text)
    tab.click("Open the shop", "Paste a stack")
    tab.type("A stack of cards", "Ann Orr | Emma")
    tab.click("Preview the stack", "File the stack", "Cards")
    tab.control("Correct Ann Orr's card")
    return tab


def unlock(tab):
    tab.type("Desk code", "4321")
    tab.click("Unlock")
    tab.control("Lock the desk")


def back_locks_the_desk_and_another_tab_does_not(browser, site):
    tab = open_desk(browser, site)
    Tab(browser, tab.context).call("Page.bringToFront")
    tab.wait_until("document.hidden")
    tab.call("Page.bringToFront")
    tab.wait_until("!document.hidden")
    assert tab.shows("Ann Orr"), "another tab locked the desk"

    tab.ask("window.wasKept = true")
    tab.visit(f"{site}icon.svg")
    tab.step(-1)
    assert tab.ask("window.wasKept"), "the page was loaded afresh, so this shows nothing"
    assert tab.shows("Desk code") and not tab.shows("Ann Orr"), "Back opened the desk"
    unlock(tab)
    assert tab.shows("Ann Orr")


# What's pressed and typed at the desk, before it's left.
chores = {
    "looking": [],
    "writing": [("Reader's name", "Ann Orr")],
    "correcting": ["Correct Ann Orr's card"],
    "removing": ["Remove Ann Orr's card"],
    "pasting": ["Paste a stack", ("A stack of cards", "Orr, Ann | Emma"), "Preview the stack"],
    "listing books": ["Books"],
    "merging": ["Books", "Correct Emma", "Merge into another book"],
    "changing the code": ["Back room", "Change them", ("Desk code", "4321")],
    "unlocking": ["Lock the desk", ("Desk code", "4321")],
}

# How it's left, and the step through the history that comes back.
ways_out = {
    "an address": (lambda tab, site: tab.visit(f"{site}icon.svg"), -1),
    "another site": (lambda tab, site: tab.visit(site.replace("127.0.0.1", "localhost")), -1),
    "a second copy": (lambda tab, site: tab.visit(f"{site}?again"), -1),
    "Back": (lambda tab, _: tab.step(-1), 1),
}

# This looks before the page has had a turn, since one frame would be enough to read a card.
watch_for_return = """addEventListener('pageshow', () => {
    const fields = [...document.querySelectorAll('input, textarea')]
    window.firstSight = document.body.innerHTML + fields.map(it => it.value).join()
}, { capture: true })"""


def nothing_is_left_for_whoever_comes_back(browser, site, chore, way_out):
    tab = open_desk(browser, site)
    for deed in chores[chore]:
        tab.click(deed) if isinstance(deed, str) else tab.type(*deed)

    tab.ask(watch_for_return)
    leave, way_back = ways_out[way_out]
    leave(tab, site)
    tab.step(way_back)
    sight = tab.wait_until("window.firstSight")
    found = [it for it in ["Orr", "Emma", "4321", "Lock the desk"] if it in sight]
    assert "Unlock" in sight and not found, f"left by {way_out} while {chore}, it shows {found}"

    unlock(tab)
    browser.call("Target.disposeBrowserContext", browserContextId=tab.context)


with site_in_chromium() as (browser, site):
    for chore in chores:
        for way_out in ways_out:
            nothing_is_left_for_whoever_comes_back(browser, site, chore, way_out)
    back_locks_the_desk_and_another_tab_does_not(browser, site)
