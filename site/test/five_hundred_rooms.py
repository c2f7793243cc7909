#!/usr/bin/env python3
"""A scrapbook of 500 rooms opens within a second. A page test's clock can't measure that."""
from chromium import open_page

# This writes four crossings of each room, in the form that storage.records keeps them.
fill = """new Promise(done => indexedDB.open('stet-files/').onsuccess = event => {
  const saving = event.target.result.transaction('files', 'readwrite')
  for (let n = 0; n < 2000; n++) {
    const entry = {tenths: 300 + n, has_tea: true, has_tiptoe: true, marbles: [true, true, true]}
    const body = JSON.stringify({room: n % 500 + 1, entry})
    saving.objectStore('files').put({key: `crossings/${n}`, name: '', type: '', lastModified: 0, body})
  }
  saving.oncomplete = () => { done(); location.search = '' }
})"""

open_and_paint = """(async () => {
  document.querySelector('button[aria-label=Scrapbook]').click()
  const is_painted = canvas => canvas?.getContext('2d').getImageData(0, 0, 1, 1).data[3]
  do await new Promise(requestAnimationFrame)
  while (!is_painted(document.querySelector('.cards canvas')))
  return document.querySelectorAll('.cards li').length
})()"""


def seconds_of_work(tab):
    """The page's own processor time, which other tests that run beside this one don't add to."""
    return next(m["value"] for m in tab.call("Performance.getMetrics")["metrics"] if m["name"] == "ThreadTime")


with open_page(width=1000, height=700) as tab:
    tab.expect("Press the white target")
    tab.evaluate(fill)
    tab.expect("Room 501")
    tab.expect("Press the carpet to dangle")

    tab.call("Performance.enable")
    before = seconds_of_work(tab)
    assert tab.evaluate(open_and_paint) == 500
    seconds = seconds_of_work(tab) - before
    print(f"It opened in {seconds:.2f} s.")
    assert seconds < 1
    tab.expect("1,500 rosettes from 500 rooms")
