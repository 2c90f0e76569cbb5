#!/usr/bin/env python3
"""Leaves an edit for another tab of a real Chromium, and comes back to it.

A page test's tabs never take the focus from one another, so only here is that the browser's doing.
"""
import json

import built_site
from built_site import CAUSE_CHANCE, CHANCE, COST, RISK, cell, expect, sort_button

KEY_CODES = {"Tab": 9, "Enter": 13, "Escape": 27, "ArrowLeft": 37}
EDITOR = "td input:not([type=checkbox])"


class Tab(built_site.Tab):
    def __init__(self, browser, url):
        super().__init__(browser)
        self.call("Page.navigate", url=url)
        self.show()
        self.expect(".reserve", "378k")

    def show(self):
        self.call("Page.bringToFront")
        expect(lambda: self.run("document.hasFocus()"), True)
        self.settle()

    def press(self, keys):
        for key in keys.split():
            sent = {"windowsVirtualKeyCode": KEY_CODES[key]} if key in KEY_CODES else {"text": key}
            self.call("Input.dispatchKeyEvent", type="keyDown", key=key, **sent)
            self.call("Input.dispatchKeyEvent", type="keyUp", key=key)
            self.settle()

    def import_text(self, text):
        self.run(f"""{{
          const chosen = new DataTransfer(), field = document.querySelector('[type=file]')
          chosen.items.add(new File([{json.dumps(text)}], 'risks.csv', {{type: 'text/csv'}}))
          field.files = chosen.files
          field.dispatchEvent(new Event('change', {{bubbles: true}}))
        }}""")

    def values(self, selector):
        return self.run(f"[...document.querySelectorAll('{selector}')].map(it => it.value)")


def visit(other, tab):
    other.show()
    expect(lambda: tab.run("document.hasFocus()"), False)
    tab.show()


def check_a_new_risk(tab, other):
    tab.click(".risks .toolbar .primary")
    visit(other, tab)
    tab.press("S t r i k e Tab 5 0 Tab 3 0 0 Enter")
    tab.expect(", ".join(cell(10, it) for it in (RISK, CHANCE, COST)), "Strike", "50%", "300k")
    tab.expect(".reserve, .answer", "543k")
    assert tab.values("#budget") == [""]


def check_a_cost(tab, other):
    tab.click(cell(4, COST))
    tab.press("2")
    visit(other, tab)
    assert other.run("localStorage.length") == 0
    tab.press("5 0 Enter")
    tab.expect(f".reserve, {cell(4, COST)}", "397k", "250k")


def check_the_caret(tab, other):
    tab.click(cell(1, CAUSE_CHANCE))
    tab.press("Enter 4 5 ArrowLeft")
    typed = tab.values(EDITOR)[0]
    visit(other, tab)
    tab.press(".")
    assert tab.values(EDITOR) == [f"{typed[:-1]}.5"]
    tab.press("Escape")


def check_a_click_elsewhere(tab, other):
    tab.click(cell(4, COST))
    tab.press("2")
    visit(other, tab)
    tab.click("h1")
    tab.expect(f".reserve, {cell(4, COST)}", "226k", "2k")


def check_an_ordinary_change(tab, other):
    tab.click(sort_button(COST))
    tab.click(cell(1, COST))
    tab.press("7")
    other.show()
    other.click(cell(8, COST))
    other.press("9 9 9 Enter")
    tab.show()

    # The other tab has sent this row from the top of the sorted grid to the bottom.
    expect(lambda: tab.values(f"{cell(9, COST)} input"), ["7"])
    tab.press("7 7 Enter")
    tab.expect(f"{cell(9, RISK)}, {cell(9, COST)}", "Wiring fails inspection", "777k")


def check_a_replacement(tab, other):
    tab.click(cell(1, COST))
    tab.press("7")
    other.show()
    other.import_text("Risk,Chance,Cost\nStrike,50,900")
    other.expect(".reserve", "900k")
    tab.show()
    tab.expect(f".reserve, {cell(1, COST)}, .grid-news", "900k", "900k", "")
    assert tab.values(EDITOR) == []


def main(browser, url):
    for check in (
        check_a_new_risk,
        check_a_cost,
        check_the_caret,
        check_a_click_elsewhere,
        check_an_ordinary_change,
        check_a_replacement,
    ):
        other, tab = Tab(browser, url), Tab(browser, url)
        check(tab, other)
        tab.run("localStorage.clear()")
        for each in (tab, other):
            browser.call("Target.closeTarget", **each.target)


built_site.run(main)
