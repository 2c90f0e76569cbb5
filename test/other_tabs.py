#!/usr/bin/env python3
"""Leaves an edit for another tab of a real Chromium, and comes back to it.

A page test's tabs never take the focus from one another, so only here is that the browser's doing.
"""
import time

import built_site

KEY_CODES = {"Tab": 9, "Enter": 13, "Escape": 27, "ArrowLeft": 37}
EDITOR = "td input:not([type=checkbox])"


def cell(row, column, panel="risks"):
    return f'.{panel} tr[aria-rowindex="{row + 1}"] > :nth-child({column})'


def expect(read, expected):
    deadline = time.monotonic() + 20
    while (found := read()) != expected:
        assert time.monotonic() < deadline, f"{found} isn't {expected}"
        time.sleep(0.02)


class Tab(built_site.Tab):
    def __init__(self, browser, url):
        super().__init__(browser)
        self.call("Page.navigate", url=url)
        self.show()
        self.expect(".reserve", "378k")

    def show(self):
        self.call("Page.bringToFront")
        expect(lambda: self.run("document.hasFocus()"), True)
        self.settle()

    def settle(self):
        drawn = "new Promise(done => requestAnimationFrame(() => requestAnimationFrame(done)))"
        self.call("Runtime.evaluate", expression=drawn, awaitPromise=True)

    def click(self, selector):
        find = f"document.querySelector('{selector}')"
        self.run(f"{find}.scrollIntoView({{block: 'center', inline: 'center'}})")
        box = self.run(f"{find}.getBoundingClientRect().toJSON()")
        point = {"x": box["x"] + box["width"] / 2, "y": box["y"] + box["height"] / 2}
        for kind in ("mousePressed", "mouseReleased"):
            self.call("Input.dispatchMouseEvent", type=kind, button="left", clickCount=1, **point)
        self.settle()

    def press(self, keys):
        for key in keys.split():
            sent = {"windowsVirtualKeyCode": KEY_CODES[key]} if key in KEY_CODES else {"text": key}
            self.call("Input.dispatchKeyEvent", type="keyDown", key=key, **sent)
            self.call("Input.dispatchKeyEvent", type="keyUp", key=key)
            self.settle()

    def expect(self, selector, *texts):
        expect(lambda: self.texts(selector), list(texts))

    def values(self, selector):
        return self.run(f"[...document.querySelectorAll('{selector}')].map(it => it.value)")


def visit(other, tab):
    other.show()
    expect(lambda: tab.run("document.hasFocus()"), False)
    tab.show()


def check_a_new_risk(tab, other):
    tab.click(".risks .toolbar .primary")
    visit(other, tab)
    tab.press("S t r i k e Tab 5 0 Tab 3 0 0 Enter")
    tab.expect(f"{cell(10, 1)}, {cell(10, 2)}, {cell(10, 3)}", "Strike", "50%", "300k")
    tab.expect(".reserve, .answer", "543k")
    assert tab.values("#budget") == [""]


def check_a_cost(tab, other):
    tab.click(cell(4, 3))
    tab.press("2")
    visit(other, tab)
    assert other.run("localStorage.length") == 0
    tab.press("5 0 Enter")
    tab.expect(f".reserve, {cell(4, 3)}", "397k", "250k")


def check_the_caret(tab, other):
    tab.click(cell(1, 2, "causes"))
    tab.press("Enter 4 5 ArrowLeft")
    typed = tab.values(EDITOR)[0]
    visit(other, tab)
    tab.press(".")
    assert tab.values(EDITOR) == [f"{typed[:-1]}.5"]
    tab.press("Escape")


def check_a_click_elsewhere(tab, other):
    tab.click(cell(4, 3))
    tab.press("2")
    visit(other, tab)
    tab.click("h1")
    tab.expect(f".reserve, {cell(4, 3)}", "226k", "2k")


def main(browser, url):
    for check in (check_a_new_risk, check_a_cost, check_the_caret, check_a_click_elsewhere):
        other, tab = Tab(browser, url), Tab(browser, url)
        check(tab, other)
        tab.run("localStorage.clear()")
        for each in (tab, other):
            browser.call("Target.closeTarget", **each.target)


built_site.run(main)
