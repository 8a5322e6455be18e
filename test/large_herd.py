#!/usr/bin/env python3
"""Six sows, six boars and a stud book of 1,000, in the built site with its real workers.

A page test's clock is simulated, so only this can time them. Times depend on the machine and on what
else it's running, so they're held to their limits only with --timed.
"""
import json
import statistics
import sys
from time import monotonic

from driver import SAVE, serve_site, start_browser

ALBUM = SAVE.replace("/herd", "/album")

STROKE_TIMES = """(async () => {
  const stage = document.querySelector('#stage'), times = [];
  const press = key => stage.dispatchEvent(new KeyboardEvent('keydown', {key, bubbles: true}));
  press('ArrowLeft');
  for (let count = 0; count < 11; count++) {
    await new Promise(go => setTimeout(go, 200));
    const start = performance.now();
    for (const key of [' ', count % 2 ? 'ArrowLeft' : 'ArrowRight', ' ']) await press(key);
    times.push(performance.now() - start);
  }
  return times;
})()"""

# From when the nursery has been drawn: the time until the list is complete, and the longest stall.
RANKING_TIMES = """(async () => {
  document.querySelectorAll('[role=tab]')[1].click();
  await new Promise(go => requestAnimationFrame(() => setTimeout(go)));
  const start = performance.now();
  let last = start, stall = 0;
  while (!document.querySelector('#best-pairs .row-link') && last - start < 30000) {
    await new Promise(go => setTimeout(go, 10));
    stall = Math.max(stall, performance.now() - last);
    last = performance.now();
  }
  return [last - start, stall];
})()"""


# From the yes until the salon has been drawn.
HAIRCUT_TIME = """(async () => {
  const start = performance.now();
  [...document.querySelectorAll('button')].find(it => it.textContent.trim() == 'Cut it').click();
  while (!document.querySelector('#stage') && performance.now() - start < 30000) {
    await new Promise(go => setTimeout(go));
  }
  await new Promise(go => requestAnimationFrame(() => setTimeout(go)));
  return performance.now() - start;
})()"""


def load(browser, herd):
    browser.read(f"{SAVE} = {json.dumps(json.dumps(herd))}; window.stale = true; location.reload()")
    browser.expect("!window.stale && document.querySelectorAll('.roster li').length", 12)


def full_hutch(model):
    """Each has six whorls along its flanks, whose ridges take the longest to rule in or out."""
    pigs, entries = [], []
    for id in range(12):
        whorls = [{"along": along + id, "around": around, "spin": "burst", "reach": 70}
                  for along in (36, 54, 72) for around in (-60, 60)]
        papers = {"name": f"Cavy {id}", "sex": ("sow", "boar")[id % 2]}
        pigs.append([id, {**model, **papers, "id": id, "genes": {**model["genes"], "whorls": whorls}}])
        entries.append([id, {**papers, "arrival": "adopted", "whorls": whorls, "sources": [None] * 6}])
    return {"stet_version": 2, "pigs": pigs, "book": {"entries": entries}, "next_id": 12}


def add_generations(herd):
    entries = herd["book"]["entries"]
    sources = [{"side": "mother", "index": index} for index in range(6)]
    for id in range(12, 1000):
        born = {"mother": id - 1 if id > 12 else 0, "father": 1}
        entries.append([id, {**entries[0][1], "name": f"Cavy {id}", "arrival": {"born": born},
                             "sources": sources}])
    herd["next_id"] = 1000


def time_strokes(browser):
    times = browser.read(STROKE_TIMES)
    assert browser.saved_pig(0)["patience"] < 11000
    return statistics.median(times)


def time_untying(browser, herd):
    """Every lock is as long as can be, and in one of 240 braids of three."""
    braided = json.loads(json.dumps(herd))
    coat = braided["pigs"][0][1]["coat"]
    # Roots that are 21 apart in the list are neighbors on the skin.
    for index, spot in enumerate(sorted(range(720), key=lambda spot: spot % 21)):
        coat["locks"][spot].update(l=100, b={"number": index // 3, "ribbon": "red"})
    coat["braids_tied"] = 240
    load(browser, braided)
    browser.click("Untie")
    browser.wait_for_frame()
    start = monotonic()
    browser.mouse("Pressed", (500, 400), held=1)
    browser.mouse("Released", (500, 400))
    browser.wait_for_frame()
    time = 1000 * (monotonic() - start)
    locks = browser.saved_pig(0)["coat"]["locks"]
    assert sum(not lock.get("b") for lock in locks) == 3
    return time


def time_haircut(browser, herd):
    """The last of a full album's portraits has every lock to cut, to one of three lengths."""
    browser.click("Studio")
    browser.click("Take portrait")
    browser.expect("document.querySelectorAll('.photo').length", 1)
    portrait = json.loads(browser.read(ALBUM))["entries"][0]["portrait"]
    lengths = [1 + spot % 3 for spot in range(720)]
    for lock, length in zip(portrait["coat"]["locks"], lengths):
        lock["l"] = length
    album = {"next_id": 48, "entries": [{"id": id, "portrait": portrait} for id in range(48)]}
    browser.read(f"{ALBUM} = {json.dumps(json.dumps(album))}")
    load(browser, herd)
    browser.click("Studio")
    browser.expect("document.querySelectorAll('.photo').length", 48)
    browser.read("document.querySelectorAll('.photo')[47].click()")
    browser.click("Give Cavy 0 this haircut")
    browser.expect("!!document.querySelector('[role=alertdialog]')", True)
    time = browser.read(HAIRCUT_TIME)
    browser.expect("document.body.textContent.includes('720 locks were changed')", True)
    assert [lock["l"] for lock in browser.saved_pig(0)["coat"]["locks"]] == lengths
    return time


def main():
    with start_browser() as browser:
        browser.open(serve_site())
        browser.click("Next visit")
        browser.click("Carry on")
        herd = full_hutch(browser.saved_pig(0))
        load(browser, herd)
        thin = time_strokes(browser)
        add_generations(herd)
        load(browser, herd)
        thick = time_strokes(browser)
        ranking, stall = browser.read(RANKING_TIMES)
        browser.expect("document.querySelector('#best-pairs table').ariaRowCount", "37")

        browser.click("Stud book")
        browser.read("document.querySelector('#contents input').focus()")
        browser.call("Input.insertText", text="Cavy 999")
        browser.click("Cavy 999")
        browser.click("Whorl 6: burst, on the right")
        browser.expect("['#line button', '#origin'].map(it => document.querySelector(it)?.textContent)",
                       ["Cavy 998 (no. 999, has left)", "Cavy 0 brought this whorl to the herd."])
        haircut = time_haircut(browser, herd)
        untying = time_untying(browser, herd)

    print(f"A stroke takes {thin:.0f} ms with 12 entries, and {thick:.0f} ms with 1,000.")
    print(f"The best pairs take {ranking:.0f} ms, and stall the page for at most {stall:.0f} ms.")
    print(f"A haircut of 720 locks takes {haircut:.0f} ms.")
    print(f"Untying one of 240 braids takes {untying:.0f} ms.")
    if "--timed" in sys.argv:
        assert thick < 1.5 * thin and ranking < 2000 and stall < 500 and haircut < 2000
        assert untying < 2000


main()
