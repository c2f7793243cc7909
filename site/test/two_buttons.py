#!/usr/bin/env python3
"""A press works as usual while another of the mouse's buttons is down, which a page test can't try."""
import itertools, time
from chromium import open_page

# The game gets a frame only when it's given one, and draws nothing, so its time is exact and cheap.
FRAMES_BY_HAND = """
GPURenderPassEncoder.prototype.draw = GPURenderPassEncoder.prototype.drawIndexed = () => {}
let now = 0, waiting = []
window.requestAnimationFrame = frame => waiting.push(frame)
window.play = async seconds => {
  for (let frames = 0; frames < seconds * 10; frames++) {
    now += 100
    for (const frame of waiting.splice(0)) frame(now)
    await new Promise(resolve => setTimeout(resolve))
  }
}
"""
BITS = {"left": 1, "right": 2, "middle": 4}
SOFA, FLOOR, FOOTSTOOL = (43, 116), (50, 116), (101, 140)


class Player:
    """Plays the first room. Places are in knots, which are two pixels wide in this window."""

    def __init__(self, tab):
        self.tab, self.down, self.at = tab, [], (0, 0)
        deadline = time.monotonic() + 120
        while not self.sees("Press the white target"):
            assert time.monotonic() < deadline, "the game didn't start"
            tab.evaluate("window.play?.(0.1)")

    def play(self, seconds):
        self.tab.evaluate(f"play({seconds})")

    def sees(self, words):
        return words in self.tab.evaluate("document.body?.innerText ?? ''")

    def send(self, kind, button):
        x, y = (self.at[0] + 16) * 2, (self.at[1] + 38) * 2
        self.tab.call("Input.dispatchMouseEvent", type=kind, x=x, y=y, button=button,
                      buttons=sum(BITS[held] for held in self.down), clickCount=int(kind != "mouseMoved"))

    def move(self, place):
        self.at = place
        self.send("mouseMoved", self.down[0] if self.down else "none")

    def press(self, button):
        self.down.append(button)
        self.send("mousePressed", button)

    def release(self, button):
        self.down.remove(button)
        self.send("mouseReleased", button)

    def key(self, kind, name):
        self.tab.call("Input.dispatchKeyEvent", type=kind, key=name, code=name)

    def hold_left(self, seconds):
        self.key("keyDown", "ArrowLeft")
        self.play(seconds)
        self.key("keyUp", "ArrowLeft")

    def place_of(self, label):
        box = self.tab.evaluate(f"document.querySelector('[aria-label=\"{label}\"]').getBoundingClientRect().toJSON()")
        return (box["x"] + box["width"] / 2) / 2 - 16, (box["y"] + box["height"] / 2) / 2 - 38

    def has_foot_out(self):
        self.play(0.2)
        return self.sees("When the way is bare")

    def stand_by_edge(self):
        self.move(SOFA)
        self.press("left")
        self.release("left")
        self.play(0.5)

    def start_over(self):
        self.key("keyDown", "r")
        self.key("keyUp", "r")
        self.play(0.5)


def dashes_while_throwing(player, releases):
    player.start_over()
    player.hold_left(8)
    player.move((14, 180))
    player.press("right")
    player.move(FOOTSTOOL)
    player.press("left")
    for button in releases:
        player.release(button)
    player.play(2)

    # The advice names the next perch once a foot is out.
    player.hold_left(1)
    for words in ["press the steamer trunk", "1 sock", "0 hugs"]:
        assert player.sees(words), f"expected {words!r} after letting go of {releases}"


def foot_follows(player, changes):
    """Each change is a button going down or up. Any but the right presses, and drags until they're all up."""
    player.stand_by_edge()
    player.move(FLOOR)
    foot = SOFA
    for number, button in enumerate(changes):
        if button in player.down:
            player.release(button)
        else:
            player.press(button)
            foot = foot if button == "right" else player.at
        assert player.has_foot_out() == (foot == FLOOR), f"the foot is wrong after {changes[:number + 1]}"

        player.move(SOFA if foot == FLOOR else FLOOR)
        foot = player.at if set(player.down) - {"right"} else foot
        assert player.has_foot_out() == (foot == FLOOR), f"the drag is wrong after {changes[:number + 1]}"


def works_round_the_room(player, right_down_at):
    """A drag that's let go over a button ends and doesn't press it, but a click on it does."""
    player.stand_by_edge()
    player.move(right_down_at)
    player.press("right")
    player.move(FLOOR)
    player.press("left")
    assert player.has_foot_out()
    player.move(player.place_of("Start over"))
    player.release("left")
    player.move(SOFA)
    player.play(1)
    assert player.has_foot_out(), "the drag didn't just end"

    player.move(player.place_of("Start over"))
    player.press("left")
    player.release("left")
    player.play(0.5)
    assert player.sees("Press the white target") and player.sees("0:00"), "the click was lost"
    player.release("right")


with open_page(968, 552, first=FRAMES_BY_HAND) as tab:
    player = Player(tab)
    dashes_while_throwing(player, ["left", "right"])
    dashes_while_throwing(player, ["right", "left"])
    player.start_over()
    for pair in itertools.combinations(BITS, 2):
        for changes in sorted(set(itertools.permutations(pair * 2))):
            foot_follows(player, changes)
    works_round_the_room(player, FLOOR)
    works_round_the_room(player, player.place_of("Look closer"))
