#!/usr/bin/env python3
"""Checks in Chromium that buttons can be read, since a page test can't see colors."""
import json, sys, time

sys.dont_write_bytecode = True
from chromium import open_site

# The words that each enabled button shows, and their contrast with what's behind them.
READ_BUTTONS = """selector => {
  const pen = new OffscreenCanvas(1, 1).getContext("2d");
  const luminance = layers => {
    for (const color of ["white", ...layers]) { pen.fillStyle = color; pen.fillRect(0, 0, 1, 1); }
    const [r, g, b] = [...pen.getImageData(0, 0, 1, 1).data].map(n => n / 255)
      .map(n => n <= 0.04045 ? n / 12.92 : ((n + 0.055) / 1.055) ** 2.4);
    return 0.2126 * r + 0.7152 * g + 0.0722 * b + 0.05;
  };
  const behind = it => it ? [...behind(it.parentElement), getComputedStyle(it).backgroundColor] : [];
  return [...document.querySelectorAll(selector)].filter(it => !it.matches(":disabled")).map(it => {
    const style = getComputedStyle(it), added = getComputedStyle(it, "::after").content;
    const words = (style.fontSize == "0px" ? "" : it.innerText) + (added[0] == '"' ? JSON.parse(added) : "");
    const ratio = luminance([...behind(it), style.color]) / luminance(behind(it));
    return [words.trim(), Math.max(ratio, 1 / ratio)];
  });
}"""
FILL_STORAGE = "Storage.prototype.setItem = () => { throw new DOMException('', 'QuotaExceededError') }"
NOTICE_BUTTONS = "[role=alert] button, .toast button"


def buttons(tab, selector):
    tab.until(f"document.querySelector({json.dumps(selector)}) != null")
    time.sleep(0.5)  # A button's colors fade in.
    return tab.until(f"({READ_BUTTONS})({json.dumps(selector)})")


def faults_in(tab):
    faults = []

    def look(where):
        for words, contrast in buttons(tab, NOTICE_BUTTONS):
            if words != "Dismiss" or contrast < 4.5:
                faults.append(f"{where}, a notice's button has {words!r}, at a contrast of {contrast:.1f}")
        for words, contrast in buttons(tab, f"button:not({NOTICE_BUTTONS})"):
            if contrast < 4.5:
                faults.append(f"{where}, {words!r} has a contrast of {contrast:.1f}")

    tab.press("button", "Throw in the rest")
    tab.press(".shelved[aria-pressed=false]")  # The thirteenth thing gets a toast.
    buttons(tab, ".toast button")
    look("packing")
    for label in ["Check it in", "Take the last suitcase", "Start the week", "Go empty-handed"]:
        tab.press("button", label)
        look(f"after {label}")
    tab.press("button", "Start over")
    look("with a dialog open")
    return faults


def main():
    faults = []
    with open_site(preload=FILL_STORAGE) as (tab, address):
        for width, height in [(390, 844), (1280, 720)]:
            tab.call("Emulation.setDeviceMetricsOverride",
                     width=width, height=height, deviceScaleFactor=1, mobile=False)
            tab.call("Page.navigate", url=f"{address}?{width}")
            faults += [f"At {width} wide, {fault}" for fault in faults_in(tab)]
    if faults:
        sys.exit("\n".join(faults))


main()
