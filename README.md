# The Carpet Loves You

This is a game for a browser that has WebGPU. The carpet is eighty thousand affectionate tufts who want to hug your feet. You're on the sofa, and you need to reach the kitchen. Lure the tufts aside, and run across the boards that they leave bare.

## Cross a room

    stet run

Then open http://127.0.0.1:8080/?room=1.

1. Hold the Left arrow for ten seconds. You dangle a foot, and the carpet stampedes to it.
2. Press Space, and let go of Left. You dash over bare boards to the footstool.
3. Once you've landed, do the same again, until your fifth hop reaches the kitchen.

The arrival shows about 57 seconds, 0 hugs and 2 socks still on. The first time, the Tiptoe rosette is "New!". Tea is "Not this time", since this room's kettle boils after 40 seconds.

## The rules

A *perch* is a piece of furniture or the kitchen. A *knot* is the distance between two tufts at rest. A *tick* is one step of the game, and there are 30 to a second.

### Rooms and the carpet

A room's number is its seed, and gives it its furniture and one of five weaves. If the address has no room, or one that makes no sense, the game starts in the lowest that you haven't crossed, counting from 1, and puts that in the address. A reload restarts the room.

Reds sprint, and hear from far away. Blues dawdle, and those that don't hear you are left as islands. Golds follow a neighbour. They all run under the furniture. A tuft hears what's near its home, and prefers the newest sock, then a dangled foot, then running feet. The heap takes two thirds of a second to notice that a foot has gone, which is your head start.

### Moving and being hugged

Press the carpet to dangle a foot that way. It's out of the tufts' reach, and stays there until you do something else, such as press X to pull it in. Press the next perch, or Space, to dash for it, and steer by dragging or by the arrows. An arrow takes over from a dash. On a perch the arrows walk and dangle, and with Shift they step off the edge. A run that stops on a perch walks in from its edge.

A hug starts when you're on the floor, and a tuft's middle is within four knots of your feet and under no furniture. The kitchen isn't furniture, so a tuft on its threshold counts. The hug holds you for three seconds, and ends with you in the middle of the perch that you last stood on. It doesn't reset the carpet. You pick up nothing in a hug, or on the step that gets you hugged.

Show me (G) crosses the room for you, and R starts the room over.

### Socks

You have two socks to throw as decoys, each for 150 knots at most. A right click or T throws one at the mouse, even if that last moved over a dialog or a button. After "Throw a sock", your next press throws one, or you can aim by the arrows and press T. An aim that's being taken by the keys ignores a mouse over a dialog or a button, but a move over the room takes it over.

A sock is flat after two thirds of a second in the air and nine seconds on the ground, and lies there until you pick it up, leave the room or start over. Stand within eight knots of a flat sock, on the floor or on a perch, and it's on your foot at once, as good as new. That includes where a hug puts you back. A dangled foot fetches nothing, and a sock that's thrown from the kitchen may land out of reach. A press on a sock is an ordinary press. Show me makes no detour for one, though it picks up any that it passes.

### Marbles

Three marbles are lost under each carpet. Press one that shows to run for it. A press near two goes for the nearer. With it in hand you run on by yourself toward the next perch, and stop on the first perch that you reach, unless you press, dash or steer. A hug before then makes you drop it.

### The kettle and the rosettes

The clock waits at 0:00 for your first press inside the walls, dash, steering arrow, throw or Show me. It then runs until the kitchen, even in a hug. The kettle boils when it reaches eight seconds for each hop, but play goes on, and the tufts take no notice.

A visit is judged once, as you reach the kitchen, and "Socks still on" is what you wore then. Each room has three rosettes:

- **Tea** is for arriving before the kettle boils. A tie loses. Socks and hugs are allowed.
- **Tiptoe** is for having no hug and throwing no sock, not even one that you got back.
- **Marbles** is for bringing all three to the kitchen, in one visit or over several. Each later arrival shows it as won, though not as new. Marbles that you've collected still lie there, but are pearly.

Once Show me has been on before the kitchen, the visit is practice, and records nothing. Nor does a visit that you abandon.

### The scrapbook

The scrapbook (B) lists each room that you've crossed, with its rosettes, marbles and best time, and choosing one starts it afresh. Times are kept and compared in tenths, so 35.6 never beats 35.6. The browser keeps the scrapbook, and tabs share it. Nothing in it is lost or made worse, short of "Forget everything".

Each crossing is saved by itself, and is never rewritten. One that can't be saved still shows, and is saved with the next if the page stays open. "Forget everything" in another tab doesn't reach it. One that can't be read is left alone. The game waits five seconds at most for the scrapbook before it chooses a room.

### Presses

Of several fingers, a mouse and the arrows, only what was pressed last drags or steers, and a press that throws a sock does neither. Space, X and Show me take over from whatever is still down. A middle click is a press, and a press works as usual while another of the mouse's buttons is down.

A press outside the walls does nothing, though a right click there throws a sock. Whatever you press before a room is shown, or while the GPU is lost, is forgotten.

### Buttons and held keys

A button is pressed by a finished click or tap, and a finger can't tap one while another is down. A key presses a button round the room only once you've moved to it by keyboard, so after a cancelled click or a right click the keys play the game. Inside a dialog, a cancelled click gives that button the focus, so Space then presses it, even if it's "Forget it all".

A held key runs its command once. It presses only the button that had the focus as it went down, so it presses nothing in a dialog that opens meanwhile. An arrow that's held right through a pause goes on steering, but one that goes down in a pause or a hug has to be pressed again. A Shift that goes down in a pause counts only for arrows that are pressed afterward. The Shift that you hold for ? counts as Shift.

### Dialogs

The help (?) and the scrapbook pause everything, and end a drag. The help opens at its first line. The arrows, Page Up, Page Down, Home and End scroll its words, while "Back to the carpet" stays below them and keeps the focus. While the arrival shows, R and ? do nothing.

Once a dialog has closed, the keys play the game, with no click needed first. The key or click that closed it does nothing else, but if the second half of a double click lands on the carpet, it's a press there.

### The picture

Look closer (Z) shows the tufts' faces. A few tufts are drawn larger than the rest, and those in a heap bounce, but neither changes who touches you. The house moves and shrinks only as far as it must to clear the words, and holds still when the advice changes. The words may lie over a close-up or a hug, and leave no room for the house in a window much smaller than 320 by 260.

## What's proved

`stet prove` proves these of the same code that the page runs.

- **Tufts never appear or disappear.** After every tick and input there are the same 80,000, each with its own colour and home, and none has moved as much as three knots (carpet.stet, game.stet). Each home is a knot of its own. Each colour is the design's there, except that a gold may be woven as red, to give other golds a leader (loom.stet).
- **A gold makes for its leader,** a red or a blue neighbour, whenever that one has heard something, and otherwise for home (carpet.stet).
- **You lose only when a tuft really touches you.** Hugs start and end exactly as the rules say. A piece of furniture covers just the places where you could stand on it, you're on the floor exactly when no perch is under you, and no two perches overlap (game.stet, room.stet).
- **There are always two socks,** each on your foot or out. Unless you have none on or are in a hug, a throw puts out a fresh one, and moves neither you nor a tuft, nor the count of hugs. Nothing else takes a sock off. One comes back exactly when it's flat and in reach outside a hug, which changes neither your step nor the count of throws, and any other stays where it is (game.stet, visit.stet).
- **An ignored carpet restores its pattern perfectly,** however it was scattered:
  - after 67 seconds with nothing to lure it (settling.stet);
  - after 77 seconds in which you keep still with your feet in, starting on a perch or in a hug, whatever you've just dangled or thrown (peace.stet);
  - 144 seconds after you let go of the controls in a hug or on a perch, with Show me off. On a perch, your last move has to be X, a walk that puts no foot out, a dash that was aimed at that perch, or running on from a marble (left_alone.stet). A foot that you leave dangling goes on luring the tufts.
- **Every room can be crossed with no sock and no hug,** on any carpet (crossing.stet). Whatever has happened so far, each perch has a right place to dangle a foot. Press or drag it there, wait until the carpet is still, and press the next perch or Space (by_hand.stet). A foot that's anywhere else may not clear the way.
- **Show me crosses every room** in that way, if it's started on a perch and left to play (guided.stet). Started on the floor, it may be hugged. Either way, it dashes from a perch only once the carpet is still (guide.stet).
- **Running on from a marble never takes you off a perch.** You turn as you pick up the marble that you ran for (visit.stet), and may be hugged on the way. Until your next order you stay on the first perch that you stand on, even if you throw, let go of the arrows or drag within eight knots of the marble's place (carrying.stet).
- **Tiptoe and Marbles can be won in every room** (winning.stet). Each room has three marbles (marbles.stet), and from its start, presses and one throw bring any one of them to the kitchen with no hug (fetching.stet).
- **The clock gives no head start.** It starts and runs as the rules say, and until it starts neither you nor a tuft has moved (visit.stet).
- **A visit earns just what the rules say,** or is practice, and nothing after its arrival changes that (visit.stet, scrapbook.stet). A rosette or a time is called new exactly when it improves on the room's entry (verdict.stet).
- **The scrapbook is the best of the saved crossings,** in whatever order they came. It has every rosette, marble and best time that they earned, and nothing else, each under its own room, so one more crossing makes nothing worse. The rooms are listed in order, and the one to start in is the lowest that's missing (scrapbook.stet). "Forget everything" runs only after a yes (app.stet).
- **The rules never crash on an input, and never crash or hang on a tick,** short of a 64-bit count overflowing (visit.stet).

### Where the proofs stop

- They're about rooms that have been made. Each arrangement of furniture and each marble's place is checked as it's chosen, and another is tried if it fails. If none passes, the one spare room is used, with its own three marbles.
- They start from inputs such as "a press at this place on the floor", and from the crossings that the page has read. They count time in ticks, and take each perch's shape from the code.
- Those that cross, fetch a marble or win a rosette play perfectly. They press exact places at the very edge of what's safe, turn at a marble on an exact tick, and may wait 200 seconds on a perch. Nothing says how much slack a hand has.
- **Tea isn't promised for every room, and nor is crossing by the arrows alone,** or getting all three marbles in one visit.
- Distances are by the game's own measure. It's proved never to be less than a ruler's, so nothing touches you from farther than four knots. That it's at most 2.2 percent more is only tested, and a sock that's 7.9 knots away by a ruler can be out of reach.

## What's only tested

`stet test --scripts` tests the rest, in about half an hour. It uses Chromium with a software GPU and emulated touch, so the frame rate on a real GPU hasn't been measured, and a phone's long press is only imitated.

- **Ordinary play needs much less patience than the proofs.** In the rooms that are tried, Show me or presses cross in under two minutes, the carpet is perfect 20 seconds after Show me, and the arrows and Space are enough to cross. Well-timed dashes win Tea and Tiptoe together in rooms 1 to 5. In room 1, a press on the middle or the rim of each white target clears the way, and one visit can fetch all three marbles.
- **Seeds give rooms** without a panic, and without falling back on the spare room. The perches and the weaves have the right shapes.
- **The smaller rules of play hold,** such as each colour's speed, how far a sock flies and how long it tempts, that neither a press nor Show me makes for a sock, and that you can still give orders with a marble in hand.
- **The page turns a mouse, keys and fingers into the right inputs,** and ticks at the right rate. That covers aiming, presses, buttons, held keys and dialogs, and that a paused game goes on just like one that never was.
- **The page saves a crossing once, and compares a visit with the right entry.** It shows what's saved after a reload, in tabs that play at once, and after "Forget everything". It plays on, and says so, when storage is full, damaged, refused or silent. A scrapbook of 500 rooms opens in about a quarter of a second of the page's own work, though a software GPU takes over a second to paint it the first time.
- **The picture and the words show what's happening.** The tests compare the picture with the pattern and the furniture's places, look for the things in the room, and read back the advice, the tally, the arrival and the scrapbook.
- **The layout fits the window.** In the ordinary view, the whole house and every word and button show, and none lies on the house. No button lies on the help's or the scrapbook's words as they scroll.

## The code

The code is in site/src. Tests are named for the file that they try, or for a subject that spans several, as buttons.tests is. playing.tests and looking.tests have the helpers that tests share.

- rules/ has the rules, in whole numbers. weaves/ designs the patterns, and picture/ draws everything.
- events.stet and keys.stet turn the browser's events into gestures, hands.stet turns those into inputs, and visit.stet plays the inputs. focus.stet decides whether the room or a button gets the keys.
- session.stet runs the frames, and keeping.stet saves the scrapbook.
- app.stet is the page, and hud.stet has the words round the room. The dialogs are help.stet, album.stet and arrival.stet.
- walkthroughs/ isn't part of the page. It plays a visit by its inputs, to prove what a player can do.

The page uses Stet's look, icons, dialog, tooltips and shortcuts. It leaves out extra/zoomable, which takes over the dragging and the arrow keys that the game is played with, and toasts, since the advice has to stay for as long as it applies. The scrapbook is a grid of picture cards in one fixed order, so it leaves out extra/data_table, which is for sorting and filtering rows, and a loop's `row_height`, which can't do a grid.
