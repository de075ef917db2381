#!/usr/bin/env -S python3 -B
"""Leaves the desk for another address, and comes back.

A browser keeps the page alive for its Back button, where a page test would load it afresh.
"""
from parts.chromium import Tab, site_in_chromium


def open_desk(browser, site):
    tab = Tab(browser)
    tab.visit(site)
    tab.click("Bookseller", "Start your own shop", "Keep the sample's list of books")
    for field, text in [("Shop's name", "Owl"), ("Desk code", "4321"), ("The code again", "4321")]:
        tab.type(field, text)
    tab.click("Open the shop", "Paste a stack")
    tab.type("A stack of cards", "Ann Orr | Emma")
    tab.click("Preview the stack", "File the stack", "Cards")
    tab.control("Correct Ann Orr's card")
    return tab


def unlock(tab):
    tab.type("Desk code", "4321")
    tab.click("Unlock")
    tab.control("Lock the desk")


def back_locks_the_desk_and_another_tab_does_not(browser, site):
    tab = open_desk(browser, site)
    Tab(browser, tab.context).call("Page.bringToFront")
    tab.wait_until("document.hidden")
    tab.call("Page.bringToFront")
    tab.wait_until("!document.hidden")
    assert tab.shows("Ann Orr"), "another tab locked the desk"

    tab.ask("window.wasKept = true")
    tab.visit(f"{site}icon.svg")
    tab.step(-1)
    assert tab.ask("window.wasKept"), "the page was loaded afresh, so this shows nothing"
    assert tab.shows("Desk code") and not tab.shows("Ann Orr"), "Back opened the desk"
    unlock(tab)
    assert tab.shows("Ann Orr")


with site_in_chromium() as (browser, site):
    back_locks_the_desk_and_another_tab_does_not(browser, site)
