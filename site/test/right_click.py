#!/usr/bin/env python3
"""A right click throws one sock, even in the middle of a drag, which a page test can't try."""
from chromium import open_page

with open_page() as tab:
    tab.expect("Press the white target")

    tab.mouse("mousePressed", "right", 2)
    tab.mouse("mouseReleased", "right", 0)
    tab.expect("1 sock")

    tab.mouse("mousePressed", "left", 1)
    tab.mouse("mousePressed", "right", 3)
    tab.mouse("mouseReleased", "right", 1)
    tab.expect("0 socks")
