#!/usr/bin/env python3
"""Checks that a loop is drawn pink, an honest chain gold and a wait gray, from Chromium's own pixels.

This is a script because a page test can only read the colors of a canvas.
"""
import colorsys
import sys

from browser import open_site

# Marks are found by the part that they stand for, and not by the class that colors them.
MARKS = [
    ("pink", 3, ".arrow[data-link*='toasting coil'] .shaft"),
    ("pink", 3, ".arrow[data-link*='toasting coil'] .head"),
    ("pink", 3, ".holder[data-idea*='toasting coil'] .ring"),
    ("pink", 1, ".column:nth-of-type(3) .verdict text:first-child"),
    ("pink", 1, "[role=tab]:nth-child(3) .standing"),
    ("pink", 1, ".bar[aria-label^='Toasting coil']"),
    ("pink", 1, ".legend span:nth-child(1)"),
    ("gold", 1, ".root[data-part=clock] .shaft"),
    ("gold", 1, ".root[data-part=clock] .head"),
    ("gold", 1, ".holder[data-idea*='cockerel clock'] .ring"),
    ("gold", 1, ".column:nth-of-type(1) .verdict text:first-child"),
    ("gold", 1, "[role=tab]:nth-child(1) .standing"),
    ("gold", 1, ".bar[aria-label^='Cockerel clock']"),
    ("gold", 1, ".legend span:nth-child(2)"),
    ("gray", 1, ".bar[aria-label^='Wait a week']"),
]

# The first picture's commonest color among the pixels in which the two differ.
COMMONEST_DIFFERENCE = """async (...pictures) => {
  const [shown, hidden] = await Promise.all(pictures.map(async base64 => {
    const png = Uint8Array.from(atob(base64), byte => byte.charCodeAt(0))
    const bitmap = await createImageBitmap(new Blob([png]))
    const pen = new OffscreenCanvas(bitmap.width, bitmap.height).getContext("2d")
    pen.drawImage(bitmap, 0, 0)
    return new Uint32Array(pen.getImageData(0, 0, bitmap.width, bitmap.height).data.buffer)
  }))
  const counts = new Map()
  shown.forEach((pixel, at) => {
    if (pixel !== hidden[at]) counts.set(pixel, (counts.get(pixel) ?? 0) + 1)
  })
  if (counts.size === 0) return null
  const [[pixel]] = [...counts].sort((a, b) => b[1] - a[1])
  return [pixel & 255, pixel >> 8 & 255, pixel >> 16 & 255]
}"""


def colors_of(tab, selector):
    """Each match's main color, which is found by seeing what changes when it's hidden."""
    # A ring's color is in its stroke, and its middle is dark.
    style, hiding = ("stroke", "none") if selector.endswith(".ring") else ("visibility", "hidden")
    show = f"(selector, at, how) => document.querySelectorAll(selector)[at].style.{style} = how"
    for at in range(tab.run("selector => document.querySelectorAll(selector).length", selector)):
        tab.run(show, selector, at, hiding)
        hidden = tab.send("Page.captureScreenshot")["data"]
        tab.run(show, selector, at, "")
        shown = tab.send("Page.captureScreenshot")["data"]
        yield tab.run(COMMONEST_DIFFERENCE, shown, hidden)


def name_of(color):
    """Goes by hue, since the bars' pink is paler than the diagram's."""
    if color is None:
        return "invisible"
    hue, lightness, saturation = colorsys.rgb_to_hls(*(part / 255 for part in color))
    if saturation > 0.6 and 0.5 < lightness < 0.95:
        if 330 <= hue * 360 <= 355:
            return "pink"
        if 35 <= hue * 360 <= 50 and lightness < 0.75:
            return "gold"
    if saturation < 0.1 and 0.5 < lightness < 0.9:
        return "gray"
    return f"rgb{tuple(color)}"


def main():
    mistakes = []
    with open_site() as tab:
        tab.click(".invention b", "The Breakfast Engine")
        for part, offer in [("Toasting coil", "Use the hint"), ("Cockerel clock", "Work it out honestly")]:
            tab.click("[role=tab] b", part)
            tab.wait_for(".bench h2", part)
            tab.click(".offer b", offer)
        tab.wait_for(".countdown strong", "10 weeks left")
        tab.click(".wait b", "Wait a week")
        tab.wait_for(".countdown strong", "9 weeks left")

        for expected, count, selector in MARKS:
            drawn = [name_of(color) for color in colors_of(tab, selector)]
            if drawn != [expected] * count:
                mistakes.append(f"{selector}: expected {count} {expected}, and saw {drawn}")

    if mistakes:
        sys.exit("\n".join(mistakes))


main()
