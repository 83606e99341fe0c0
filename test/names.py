#!/usr/bin/env python3
"""Checks the order in which Chromium draws the player's name and the words around it.

This is a script because a page test can't see where each letter is.
"""
import json
import random
import re
import sys

from browser import open_site

# Every text on the page. Each is on one line, and is a list of its letters and where they start.
TEXTS = """() => {
  const texts = [], range = new Range()
  const nodes = document.createTreeWalker(document.body, NodeFilter.SHOW_TEXT)
  for (let node; node = nodes.nextNode();) {
    node.parentElement.style.whiteSpace = "nowrap"
    let at = 0
    texts.push([...node.data].map(letter => {
      range.setStart(node, at)
      range.setEnd(node, at += letter.length)
      const box = range.getBoundingClientRect()
      return [letter, box.width > 0 ? box.x : null]
    }))
  }
  return texts
}"""

# The browser's own idea of how the name reads, when it has a paragraph to itself.
ADD_NAME_ALONE = """name => {
  document.querySelector("#alone")?.remove()
  const alone = Object.assign(document.createElement("p"), {id: "alone", dir: "auto", textContent: name})
  document.body.append(alone)
}"""

# The page hears of this at once, which is quicker than a reload.
SAVE_AS_ANOTHER_TAB = """text => new Promise(done => {
  const frame = document.head.appendChild(document.createElement("iframe"))
  addEventListener("storage", () => { frame.remove(); setTimeout(done) }, {once: true})
  frame.contentWindow.localStorage.setItem("career", text)
})"""

WORDS = ["שרה", "حسن", "\U0001e900\U0001e923", "Ada", "李", "7", "٣", "!", "(", ",", " - "]

# A pasted name can have marks that turn the text after them, and that it never closes or never opened.
MARKS = "\u200e\u200f\u202a\u202b\u202c\u202d\u202e\u2066\u2067\u2068\u2069\u2029\u0085\u001c"


def draw_names(pieces, count):
    rng = random.Random(count)
    return ["".join(rng.choices(pieces, k=4)).strip(" ") for _ in range(count)]


NAMES = ["שרה לוי", "ليلى حسن", "Ada Quill", "שרה Ada!", "Ada שרה", "١٢ ٣٤"] + draw_names(WORDS, 6)
MARKED_NAMES = (["A\u202eda", "A\u2069\u202eda", "A\u2067da", "A\u2029שרה", "Ada\u200f"]
                + [f"A{name}" for name in draw_names([*MARKS, "שרה"], 5)])


def moves(*steps):
    return [{"move": dict(zip(["method", "part", "gadget"], step))} for step in steps]


# The Breakfast Engine in each future, and with the name in each kind of line.
GAMES = {
    "The Age of Genius": [],
    "The Perpetual Tuesday": moves(("borrow", "coil")),
    "The Voss Electric Empire": moves(("borrow", "coil"), ({"mail": "voss"}, "coil")),
    "The Perfumed Republic": moves(("borrow", "kettle", "biography"), ({"mail": "lacroix"}, "kettle")),
    "The United Workshops": ["wait"] * 3 + moves(("borrow", "pump", "biography"), ({"credit": "hattie"}, "pump")),
    "The Long Tea Break": moves(("discover", "coil")) + ["wait"]
        + moves(("borrow", "kettle"), ({"credit": "wilf"}, "kettle")),
    "The Gray Footnote": moves(("discover", "clock"), ("discover", "coil"), ("adapt", "crane")) + ["wait"],
}


def open_career(tab, name, future=None):
    attempt = {"stet_version": 2, "steps": GAMES.get(future, [])}
    career = {"name": name, "current": future and "breakfast", "attempts": [["breakfast", attempt]]}
    tab.run(SAVE_AS_ANOTHER_TAB, json.dumps(career))
    if future:
        tab.wait_for(".from b", f"{future}, 1999.")
        tab.click("[role=tab] b", "Toasting coil")
        tab.wait_for(".bench h2", "Toasting coil")
    else:
        tab.wait_for("h1", "Admirers From Next Century")


def texts_with(tab, name, future):
    """The page's texts, and last the name by itself."""
    open_career(tab, name, future)
    tab.run(ADD_NAME_ALONE, name)
    return tab.run(TEXTS)


def as_stored(letters):
    return "".join(letter for letter, _ in letters)


def as_drawn(letters):
    return as_stored(sorted((pair for pair in letters if pair[1] is not None), key=lambda pair: pair[1]))


def split_off_names(letters, sentence):
    """Puts a § in place of each letter that the sentence doesn't have, and gives each run of those."""
    first, *others = sentence.split("§")
    at, masked, names = len(first), list(letters), []
    for number, words in enumerate(others, 1):
        end = len(letters) - len(words) if number == len(others) else as_stored(letters).index(words, at)
        names.append(letters[at:end])
        masked[at:end] = [("§", x) for _, x in letters[at:end]]
        at = end + len(words)
    return masked, names


def mistakes_with(tab, name, future, sentences):
    *texts, alone = texts_with(tab, name, future)
    for letters, sentence in zip(texts, sentences, strict=True):
        if "§" not in sentence:
            continue
        masked, names = split_off_names(letters, sentence)
        if (drawn := re.sub("§+", "§", as_drawn(masked))) != sentence:
            yield f"with {name!a}, {sentence!r} is drawn as {drawn!r}"
        if name in NAMES and any(as_drawn(shown) != as_drawn(alone) for shown in names):
            yield f"{name!a} doesn't read in its own direction in {sentence!r}"


def main():
    mistakes = []
    with open_site() as tab:
        tab.wait_for("h1", "Admirers From Next Century")
        for future in GAMES:
            sentences = [as_stored(letters) for letters in texts_with(tab, "§", future)[:-1]]
            assert any("§" in sentence for sentence in sentences)
            for name in NAMES + MARKED_NAMES:
                mistakes += mistakes_with(tab, name, future, sentences)

        for name, direction in [("שרה לוי!", "rtl"), ("Ada שרה", "ltr")]:
            open_career(tab, name)
            if tab.run("() => getComputedStyle(document.querySelector('input')).direction") != direction:
                mistakes.append(f"{name!a} doesn't read in its own direction in its field")

    if mistakes:
        sys.exit("\n".join(mistakes))


main()
