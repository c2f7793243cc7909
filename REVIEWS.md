# Reviews

The bugs in these two reviews have since been fixed, and README.md gives the owner's answers to their questions.

## 2027-01-08, of e2784bf

I found three bugs, all in the controls. None loses anything that's saved, and I found no way to break a rule of SPEC.md or of the sock ticket.

**What I tried**

- The rules, against a ruler: 80 seconds of random inputs in each of 40 rooms, including 0 and 4294967295. Each of 221 hugs had a tuft within four knots, each of 55 socks came back flat, in reach and outside a hug, and every carpet was perfect 40 seconds after X. Show me crossed 40 more rooms with no hug or throw, in 81 seconds at worst.
- The built page, in Chromium with a software GPU: whole crossings, held keys, two mouse buttons, two emulated fingers, double clicks, Caps Lock, a Russian T, odd room numbers, 60 skips and 60 restarts, and declining "Forget everything" by its button and by Escape.
- Full storage, with one tab and with two. I had no real GPU, phone or other browser.

### Bugs, worst first

Each starts afresh in room 1. Places are in knots from the carpet's top left corner.

1. **After the help, T throws at where the pointer used to be.**
   - Input: point at (100, 40), and press ? to open the help. Move the mouse to (60, 180), press Escape, and press T without moving it again.
   - Right: the sock lands at (60, 180). README.md and the help say that T throws at the pointer.
   - Seen: it lands at (100, 40), across the room, and the carpet runs there. Nothing showed that aim.
2. **A click is lost while the right button is still down.**
   - Input: hold Left for eight seconds. Press the right button at (14, 180) to throw a sock. Before letting it go, press the left button on the footstool, and then release both.
   - Right: you dash. README.md says that a press on the next perch dashes for it, and the two buttons do work in the other order.
   - Seen: the sock is thrown, but you stay on the sofa with your foot out, while the decoy and the clock run on.
3. **A Space that's still down from the last dash presses "Next room".**
   - Input: on each perch, hold Left for ten seconds and press Space. On the last, keep Space down for just over three seconds, so that it repeats, and then let go.
   - Right: one dash, and the arrival stays until you choose. README.md says that a held key runs its command once.
   - Seen: letting go closes the arrival and starts room 2. The crossing is saved, but you've had only a moment to see your time and which rosettes were new.

### For the owner to decide

I saw each of these, and each could be deliberate.

- **Should "Forget everything" reach a crossing that another tab hasn't yet saved?** Cross room 1 with storage full, free the storage, and forget everything in a second tab. The first tab still lists room 1. Once it crosses room 2, both tabs list both rooms, though the question promised "gone for good, in every tab".
- **Should a right click outside the walls do nothing, as a left one does?** One on the page's title throws a sock and starts the clock, and a throw costs Tiptoe.
- **Should a second finger be able to tap "Throw a sock"?** With one finger still down on the carpet, that tap is ignored. The next, meant as the throw, is an ordinary press, and on the footstool it dashes. A touch screen has no other way to throw.
- **Should ? be safe while an arrow is held?** It needs Shift, which steps you off the edge. Hold Left for four seconds, and then Shift and ?: the help opens on a hug.
- **Should an arrow that goes down in a hug steer afterward?** It does nothing until it's pressed again, and README.md doesn't say so.
- **Is the game's measure close enough to eight knots?** From (24, 116), a flat sock at (31.75, 117.55) stays where it is, though a ruler says 7.9 knots.
- **Should a sock that's thrown from the kitchen be retrievable?** Throw one at the threshold, and walk up to it. It lands on the carpet nine knots from the nearest place to stand, and you can't step back out for it.

## 2027-01-08, second review, of e3d4b23

The code is as it was for the review above, so I looked elsewhere and didn't repeat its cases. I found one more bug in the controls. It can cost a visit, but nothing that's saved. I found no way to break a rule of SPEC.md or of the sock ticket.

**What I tried**

- Rooms 0 to 19,999. Each was made without a panic, and none is the spare room.
- The built page in Chromium, with random clicks, drags, keys, pauses and resizes in eight rooms. In about 35,000 ticks, no tuft moved more than 2.4 knots in one. None moved in a pause, and all 80,000 were on their own knots 50 seconds after X.
- Storage: "Forget everything" with 20,000 crossings, which took under two seconds, the site's data cleared in the middle of a visit, and Back to a page whose scrapbook had since been forgotten. A reload on the very frame of arrival makes the browser ask first, and leaving anyway loses that crossing.
- Double clicks on the scrapbook's and the help's buttons, quick double taps on the scrapbook's, Enter held on "Forget everything", and a drag that's held until the arrival opens. In 11 windows, "Forget it all" never comes up under "Forget everything".
- A crash of the GPU's process in the middle of a visit, and windows from 180 by 185 to 11,520 by 1,000. Play went on after each.
- The GPU was software, with its drawing turned off except for screenshots. Touch was emulated, and I had no other browser.

### Bug

It starts afresh in room 1, as the questions do. Places are in knots from the carpet's top left corner.

1. **After a click that you've cancelled, Space presses that button and doesn't dash.**
   - Input: twice, hold Left for ten seconds and press Space, which takes you to the trunk. Hold Left for ten more. Press the mouse on "Start over", think better of it, slide off the button and let go. Then press Space.
   - Right: you dash for the pouf, as you do without that press. README.md and the help say that Space dashes. The button was never clicked or tabbed to, and has no focus ring to warn you.
   - Seen: the visit is thrown away, and you're on the sofa at 0:00. In the same way, "Skip this room" moves you to room 2, and "Show me" makes the visit practice. A right click on "Start over", which seems to do nothing, also makes the next Space start over.

### For the owner to decide

I saw each of these, and each could be deliberate.

- **Should a run for a marble stop on the first perch that it reaches?** Hold Left for ten seconds and press Space. On the footstool, press (73, 112), wait ten seconds, and press the marble at (77, 166). You fetch it and get safely back onto the footstool, but then run off its far side for the trunk, and are hugged, which costs Tiptoe. The help says only to press a marble and "carry it to a perch". Neither it nor README.md says that you'll run on by yourself.
- **Should a dash go on after an arrow is tapped?** Hold Left for 12 seconds, press Space, and tap Right once you're on the boards. Letting go stops you there, and you're hugged, though without the tap you land. README.md says only that the arrows steer.
- **Should the game show how far a sock can fly?** From the sofa, choose "Throw a sock", which says "Press where the sock should land", and press (300, 100). It lands near (170, 108), less than 150 knots from you. The sights, the help and README.md give no range.
- **Should a middle click do nothing?** One on the footstool dashes for it, as a left click does.
- **Should R and ? work while the arrival is showing?** B does, but those two do nothing until it's closed.
