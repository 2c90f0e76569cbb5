#!/usr/bin/env python3
"""Opens the largest register in the built site, in Chromium, rounds it, and finds a large plan.

A page test runs a worker's job on the page's own thread. Only here do the figures come from a real
worker, with a change that overtakes it in real time. It's also where a paste comes from the real
clipboard.
"""
import json
import random
import time
from fractions import Fraction
from itertools import accumulate
from math import comb

import built_site
from built_site import CUT, cell, expect

RISKS, COST = 200, 5000
EMPTY_REGISTER, NEWEST_KEPT = "[role=menuitem]", ".kept [role=menuitem]"

READ_FIGURES = f"""[
  document.querySelector('.outlook:not([aria-busy=true]) .reserve'),
  document.querySelector('{cell(1, CUT)} .cut'),
].map(element => element?.textContent ?? null)"""


def register(cost=COST):
    """Each risk is a coin toss, and a precaution does away with the first."""
    risks = [{"id": id, "chance": 500, "cost": cost} for id in range(RISKS)]
    risks[0]["precaution"] = {"price": 1, "cost_after": 0}
    return {"risks": risks}


def round_up(amount, step):
    return amount + -amount % step


def reserve(tosses, percent, cost, step):
    ways = 0
    for heads in range(tosses + 1):
        ways += comb(tosses, heads)
        if Fraction(ways, 2**tosses) >= Fraction(percent, 100):
            return round_up(heads * cost, step)


def figures(is_taken, percent, cost=COST, step=1):
    with_it, without_it = (reserve(tosses, percent, cost, step) for tosses in (RISKS - 1, RISKS))
    cut = without_it - with_it
    return [f"{with_it if is_taken else without_it:,}k", f"{cut:,}k" if cut else "none"]


def register_to_plan():
    """Sixty risks that cost 10,000k together, thirty of which have an open precaution."""
    rng = random.Random(1)
    ends = [0, *sorted(rng.sample(range(1, 10_000), 59)), 10_000]
    risks = [
        {"id": id, "name": f"R{id}", "chance": rng.randint(1, 900), "cost": ends[id + 1] - ends[id]}
        for id in range(60)
    ]
    for risk in risks[::2]:
        price, cost_after = rng.randint(1, 1 + risk["cost"] // 3), risk["cost"] // 4
        risk["precaution"] = {"price": price, "cost_after": cost_after}
    return {"risks": risks}


def reserve_and_prices(risks):
    """Counts the ways to lose each total, for the reserve at 90% of independent risks."""
    ways, prices = [1], 0
    for risk in risks:
        chance, cost, precaution = risk["chance"], risk["cost"], risk.get("precaution", {})
        if precaution.get("is_taken"):
            cost, prices = precaution["cost_after"], prices + precaution["price"]
        missed, struck = ways + [0] * cost, [0] * cost + ways
        ways = [(1000 - chance) * a + chance * b for a, b in zip(missed, struck)]
    needed = 9 * 1000 ** len(risks) // 10
    return next(total for total, within in enumerate(accumulate(ways)) if within >= needed), prices


class Tab(built_site.Tab):
    def open(self, url, **saved):
        texts = {key: json.dumps(value) for key, value in saved.items()}
        save = f"Object.assign(localStorage, {json.dumps(texts)})"
        self.call("Page.addScriptToEvaluateOnNewDocument", source=save)
        self.call("Page.navigate", url=url)

    def wait_for(self, selector, seconds):
        """Fails if that takes longer, or if the page ever takes two seconds to answer."""

        def find():
            asked = time.monotonic()
            found = self.texts(selector)
            assert time.monotonic() < asked + 2, f"the page was busy, waiting for {selector}"
            return selector if found else None

        return expect(find, selector, seconds)

    def choose_new(self, item):
        self.click(".masthead [aria-haspopup]")
        self.wait_for(item, 10)
        self.click(item)

    def paste(self, text):
        """Presses Control+V with nothing focused."""
        self.call("Emulation.setFocusEmulationEnabled", enabled=True)
        write = f"navigator.clipboard.writeText({json.dumps(text)})"
        self.call("Runtime.evaluate", expression=write, userGesture=True, awaitPromise=True)
        self.run("document.activeElement.blur()")
        self.call("Input.dispatchKeyEvent", type="keyDown", key="v", modifiers=2, commands=["paste"])

    def expect_figures(self, expected):
        """Waits for both figures. Until then each has to be missing, and never an old one."""

        def read():
            shown = self.run(READ_FIGURES)
            is_on_its_way = all(it in (None, right) for it, right in zip(shown, expected))
            assert is_on_its_way, f"{shown} isn't {expected}"
            return shown

        print(f"{expected} after {expect(read, expected, 120):.1f} s")


def check_cancel(tab):
    tab.click("#find-plan", at_once=True)
    tab.wait_for(".searching button", 10)
    tab.click(".searching button", at_once=True)
    time.sleep(0.3)  # An answer that was on its way mustn't bring the search back.
    assert tab.texts(".answer") == ["The search was cancelled."]


def check_rounding(tab, url):
    """These costs are 1k short of the largest, so that there's something to round."""
    tab.open(url, register=register(COST - 1), confidence=950, rounding="ten")
    tab.expect_figures(figures(is_taken=False, percent=95, cost=COST - 1, step=10))
    tab.run("rounding.value = 'hundred'; rounding.dispatchEvent(new Event('change', {bubbles: true}))")
    tab.settle()
    tab.expect_figures(figures(is_taken=False, percent=95, cost=COST - 1, step=100))


def check_plan(tab, url, rounding, step):
    tab.open(url, register=register_to_plan(), confidence=900, rounding=rounding, budget=400)
    tab.wait_for(".risks tr[aria-rowindex] .cut", 30)
    check_cancel(tab)
    tab.click("#find-plan", at_once=True)
    print(f"A plan for sixty risks after {tab.wait_for('.proposal', 60):.1f} s")

    planned = tab.texts(".proposal td:nth-child(3)")
    tab.click(".proposal button.primary")
    reserve, prices = reserve_and_prices(json.loads(tab.run("localStorage.register"))["risks"])
    assert 0 < prices <= 400, prices
    assert planned[:2] == [f"{round_up(reserve, step):,}k", f"{prices}k"], planned
    tab.wait_for(".outlook:not([aria-busy=true])", 30)
    assert tab.texts(".reserve, .summary dd") == planned


def main(browser, url):
    tab = Tab(browser)
    tab.open(url, register=register())
    tab.expect_figures(figures(is_taken=False, percent=90))

    tab.click("[role=switch]", at_once=True)
    time.sleep(0.3)  # The work has then begun, so the next change overtakes it.
    tab.click(".segmented button:nth-child(4)", at_once=True)
    tab.expect_figures(figures(is_taken=True, percent=95))

    # The same risks are pasted into an empty register, and then the kept one is reopened.
    tab.choose_new(EMPTY_REGISTER)
    tab.paste(f"\t50\t{COST}\t\t\t1\t\t0\n" + f"\t50\t{COST}\n" * (RISKS - 1))
    tab.expect_figures(figures(is_taken=False, percent=95))
    tab.choose_new(NEWEST_KEPT)
    tab.expect_figures(figures(is_taken=True, percent=95))

    check_cancel(tab)
    check_rounding(tab, url)
    check_plan(tab, url, "exact", 1)
    check_plan(tab, url, "hundred", 100)


built_site.run(main)
