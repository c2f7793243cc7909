#!/usr/bin/env python3
"""A press works as usual while another of the mouse's buttons is down, which a page test can't try."""
import time
from chromium import open_page

# The game gets a frame only when it's given one, and draws nothing, so its time is exact and cheap.
FRAMES_BY_HAND = """
GPURenderPassEncoder.prototype.draw = GPURenderPassEncoder.prototype.drawIndexed = () => {}
let now = 0, waiting = []
window.requestAnimationFrame = frame => waiting.push(frame)
window.play = async seconds => {
  for (let frames = 0; frames < seconds * 10; frames++) {
    now += 100
    for (const frame of waiting.splice(0)) frame(now)
    await new Promise(resolve => setTimeout(resolve))
  }
}
"""
BITS = {"left": 1, "right": 2, "middle": 4}
FOOTSTOOL = (101, 140)


class Player:
    """Plays the first room. Places are in knots, which are two pixels wide in this window."""

    def __init__(self, tab):
        self.tab, self.down, self.at = tab, [], (0, 0)
        deadline = time.monotonic() + 120
        while not self.sees("Press the white target"):
            assert time.monotonic() < deadline, "the game didn't start"
            tab.evaluate("window.play?.(0.1)")

    def play(self, seconds):
        self.tab.evaluate(f"play({seconds})")

    def sees(self, words):
        return words in self.tab.evaluate("document.body?.innerText ?? ''")

    def send(self, kind, button):
        x, y = (self.at[0] + 16) * 2, (self.at[1] + 38) * 2
        self.tab.call("Input.dispatchMouseEvent", type=kind, x=x, y=y, button=button,
                      buttons=sum(BITS[held] for held in self.down), clickCount=int(kind != "mouseMoved"))

    def move(self, place):
        self.at = place
        self.send("mouseMoved", self.down[0] if self.down else "none")

    def press(self, button):
        self.down.append(button)
        self.send("mousePressed", button)

    def release(self, button):
        self.down.remove(button)
        self.send("mouseReleased", button)

    def key(self, kind, name):
        self.tab.call("Input.dispatchKeyEvent", type=kind, key=name, code=name)

    def hold_left(self, seconds):
        self.key("keyDown", "ArrowLeft")
        self.play(seconds)
        self.key("keyUp", "ArrowLeft")

    def start_over(self):
        self.key("keyDown", "r")
        self.key("keyUp", "r")
        self.play(0.5)


def dashes_while_throwing(player, releases):
    player.start_over()
    player.hold_left(8)
    player.move((14, 180))
    player.press("right")
    player.move(FOOTSTOOL)
    player.press("left")
    for button in releases:
        player.release(button)
    player.play(2)

    # The advice names the next perch once a foot is out.
    player.hold_left(1)
    for words in ["press the steamer trunk", "1 sock", "0 hugs"]:
        assert player.sees(words), f"expected {words!r} after letting go of {releases}"


with open_page(968, 552, first=FRAMES_BY_HAND) as tab:
    player = Player(tab)
    dashes_while_throwing(player, ["left", "right"])
    dashes_while_throwing(player, ["right", "left"])
