#!/usr/bin/env python3
"""In a browser that refuses storage, or never answers, the game plays and says what's wrong."""
from chromium import open_page

refuses = "IDBFactory.prototype.open = () => { throw new DOMException('No', 'SecurityError') }"
never_answers = "IDBFactory.prototype.open = () => new EventTarget()"
for fault in [refuses, never_answers]:
    with open_page(first=fault) as tab:
        tab.expect("Your scrapbook can't be read or saved.")
        tab.expect("Press the white target")
        tab.mouse("mousePressed", "right", 2)
        tab.expect("1 sock")
