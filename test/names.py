#!/usr/bin/env python3
"""Checks the order in which Chromium draws the player's name and the words around it.

This is a script because a page test can't see where each letter is.
"""
import json
import sys

from browser import open_site

# Each line that has the name, as it's drawn from left to right, with NAME for each run of its letters.
LINES_AS_DRAWN = """(selector, name) => [...document.querySelectorAll(selector)].map(element => {
  element.style.whiteSpace = "nowrap"
  const node = [...element.childNodes].find(child => child.data?.includes(name))
  const range = new Range(), letters = []
  for (let at = 0; at < node.length; at++) {
    range.setStart(node, at)
    range.setEnd(node, at + 1)
    const box = range.getBoundingClientRect(), from = node.data.indexOf(name)
    if (box.width > 0) letters.push([box.x, from <= at && at < from + name.length ? "\\0" : node.data[at]])
  }
  return letters.sort((a, b) => a[0] - b[0]).map(letter => letter[1]).join("").replace(/\\0+/g, "NAME")
})"""


def open_career(tab, name, invention, steps=()):
    attempt = {"stet_version": 2, "steps": steps}
    career = {"name": name, "current": invention, "attempts": [[invention, attempt]]}
    tab.run("""text => {
      localStorage.setItem("career", text)
      document.body.replaceChildren()
    }""", json.dumps(career))
    tab.send("Page.reload")
    tab.wait_for(".plaque .eyebrow", "The plaque, as things stand")


def move(method, part):
    return {"move": {"part": part, "method": method}}


def main():
    mistakes = []
    with open_site() as tab:
        tab.wait_for("h1", "Admirers From Next Century")
        for name in ["שרה לוי", "ليلى حسن", "Ada Quill"]:
            for steps, selector, expected in [
                ([], "blockquote, .dedication", ["The masterpiece of NAME, 1899."] * 2),
                ([move("borrow", "coil"), move({"mail": "voss"}, "coil")], ".dedication",
                 ["A triumph of Voss science. Screwed together by NAME, 1899."]),
            ]:
                open_career(tab, name, "breakfast", steps)
                if (drawn := tab.run(LINES_AS_DRAWN, selector, name)) != expected:
                    mistakes.append(f"{name!a}: expected {expected}, and saw {drawn}")

    if mistakes:
        sys.exit("\n".join(mistakes))


main()
