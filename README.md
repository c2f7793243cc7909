# The Carpet Loves You

The carpet is eighty thousand affectionate tufts who want to hug your feet. You're on the sofa, and you need to reach the kitchen. Lure them aside, and run across the boards that they leave bare.

    stet run    # serves it at http://127.0.0.1:8080, for a browser that has WebGPU

- **Press the carpet** to dangle a foot that way. It stays out until you do something else.
- **Press the next perch**, or Space, to dash for it. Drag or use the arrow keys to steer. On a perch the arrows walk and dangle, and with Shift they step off the edge.
- **Right-click**, or use the button, to throw one of your two socks. It's a decoy for nine seconds. T throws one at the pointer, or where you've aimed with the arrows after the button. A sock flies 150 knots at most.
- **Get a sock back** once those nine seconds have left it flat. Walk or run to within eight knots of it, on the floor or on a perch, and it's on your foot at once, to throw again as good as new. That's measured from where you stand, so a dangled foot fetches nothing. You pick none up in a hug, but a later hug doesn't take one away.
- **Read the pattern.** Reds sprint, and hear from far away. Blues dawdle, and those that don't hear you are left as islands. Golds follow a red or a blue neighbour.
- **Press a marble** that shows, if you'll risk a detour. Three are lost under each carpet. With it in hand you run on by yourself toward the next perch, and stop on the first perch that you reach, unless you press, dash or steer. A run that stops on a perch walks in from its edge.
- **Show me** crosses the room for you, and **Look closer** shows the tufts' faces.

Each room's number is its seed, as in `?room=7`, and gives it its furniture and one of five weaves. With no room in the address, the game starts in the lowest that you haven't crossed, counting from 1.

## The kettle and the scrapbook

**The kettle** boils when the clock reaches eight seconds for each hop. Play goes on, and the tufts take no notice. The clock waits at 0:00 for your first press inside the walls, dash, steering arrow, throw or Show me. A hug doesn't stop it.

A visit is judged once, as you reach the kitchen. Each room has three **rosettes**:

- **Tea:** you arrived before the kettle boiled. A tie loses. Socks and hugs are allowed.
- **Tiptoe:** you had no hug, and threw no sock, not even one that you got back.
- **Marbles:** each of the room's three has been brought to the kitchen, in one visit or over several. Those that you've collected still lie there, but are pearly.

Once Show me has been on, the visit is practice, and records nothing. Nor does one that you abandon. Tiptoe and Marbles can be won in every room. **Tea isn't promised for every room, and nor is crossing by the arrows alone.**

**The scrapbook** (B) lists each room that you've crossed, with its rosettes, marbles and best time, and choosing one starts it afresh. The browser keeps it, and tabs share it. Nothing in it is lost or made worse, short of "Forget everything". While it or the help is open, everything stands still.

**Back in the room** from the help, the scrapbook or the arrival, the keys play the game, with no click needed first. The key or click that closed it does nothing else.

**A button** is pressed by a finished click or tap on it. A key presses one of those round the room only once you've moved to it by keyboard, so after a cancelled click or a right click the keys play the game. Inside a dialog, a cancelled click gives that button the focus, so Space then presses it, even if it's "Forget it all". A key presses only the button that had the focus as it went down, so one that's held as a dialog opens presses nothing in it.

**The help** (?) opens at its first line, and its words scroll above "Back to the carpet". The arrows, Page Up, Page Down, Home and End scroll them while that button keeps the focus.

## The rules

The rules are in site/src/rules, in whole numbers, and the page runs that same code on every tuft. A *knot* is the distance between two tufts at rest, a *tick* is one step of the game, and a *perch* is a piece of furniture or the kitchen. These are proved:

- **Tufts never appear or disappear.** After every tick and every input there are the same 80,000, each with its own colour and home, and none has moved as much as three knots (carpet.stet, game.stet). Each one's home is a knot of its own, and its colour is the design's there, except that a gold may be woven as red, to give other golds a leader (loom.stet).
- **A gold follows another tuft.** It makes for its leader, a red or a blue neighbour, whenever that one has heard something, and otherwise for home (carpet.stet).
- **You lose only when one that's out in the open touches you.** A hug starts exactly when you're on the floor, and a tuft's middle is within four knots of your feet and under no piece of furniture. A piece covers just the places where you could stand on it. The kitchen isn't furniture, so a tuft on its threshold counts (game.stet).
- **You're on the floor exactly when no perch is under you.** A hug holds you for three seconds, and ends with you in the middle of the perch that you last stood on (game.stet). No two perches overlap (room.stet).
- **There are always two socks,** each on your foot or out in the room. Unless you have none on or are in a hug, a throw puts one out, as good as new. It doesn't move you or a tuft, or change the count of hugs. Nothing else takes a sock off your foot (game.stet, visit.stet).
- **A sock comes back exactly when it's flat and in reach, outside a hug.** It's flat after two thirds of a second in the air and nine seconds on the ground, and in reach when you stand within eight knots of it. Every other sock stays where it is. Picking one up changes neither your step nor the count of your throws (game.stet).
- **An ignored carpet restores its pattern perfectly.** However the tufts are scattered, each is exactly on its own knot:
  - after 67 seconds with nothing to lure them (settling.stet);
  - after 77 seconds in which you keep still with your feet in, starting on a perch or in a hug, whatever you've just dangled or thrown (peace.stet);
  - 144 seconds after you let go of the controls, with Show me off. You have to be in a hug or on a perch. On a perch, your last move has to be X, a walk that puts no foot out, a dash that was aimed at that perch, or a run that turned by itself at a marble (left_alone.stet). A foot that you leave dangling goes on luring them.
- **Every room can be crossed without a sock,** and without a hug, on any carpet (crossing.stet). Whatever has happened so far, each perch has a right place to dangle a foot. Press or drag it there, wait until the carpet is still, and press the next perch or Space (by_hand.stet). A foot that's dangled anywhere else may not clear the way.
- **Show me crosses every room** in that way, if it's started on a perch and left to play (guided.stet). Started on the floor, it may be hugged. Either way, it dashes from a perch only once the carpet is still (guide.stet).
- **Each marble can be fetched.** From the start of any room, presses and one throw bring any one of its marbles to the kitchen, with no hug (fetching.stet).
- **A run that turns by itself at a marble never takes you off a perch.** As you pick up the marble that you ran for, you turn for the next perch (visit.stet). Until you give another order, you stay on the first perch that you stand on, even if you throw, let go of the arrows or drag within eight knots of the marble's place (carrying.stet). You may be hugged before you reach one.
- **The clock gives no head start.** Only a press, a dash, a steering arrow, a throw or Show me starts it, and until then neither you nor a tuft has moved. After that it counts every tick until the kitchen (visit.stet).
- **A visit earns just what the rules above say.** It's judged on the tick that reaches the kitchen, by the clock, hugs, throws, socks and marbles of that moment, and nothing afterward changes that (visit.stet). It counts unless Show me was pressed before then (scrapbook.stet). A rosette or a time is called new exactly when it improves on the room's entry (verdict.stet).
- **The scrapbook is the best of the crossings that were saved,** in whatever order they came. Every rosette, marble and best time that they earned is in it, and all that a room's entry has was earned in that room. So one more crossing makes nothing worse, and changes no other room. The rooms are listed in order, and the one to start in is the lowest that's missing (scrapbook.stet). "Forget everything" runs only after a yes (app.stet).
- **Tiptoe and Marbles can be won in every room.** Every room has three marbles (marbles.stet). One visit's presses and keys win Tiptoe, and three visits' win Marbles (winning.stet).
- **The rules never crash on an input, and never crash or hang on a tick,** short of a 64-bit count overflowing (visit.stet).

This is where those proofs stop:

- They're about rooms that have been made. Each arrangement of furniture and each marble's place is checked as it's chosen, and another is tried if it fails. If none passes, the one spare room is used, with its own three marbles.
- They're about the rules, and start from inputs such as "a press at this place on the floor". Turning your clicks and keys into those inputs is only tested, and so are the picture and the words on the page.
- Saving, reading and erasing crossings are only tested, and so is finding the entry that a visit is compared with. So the scrapbook's rules, and what's called new, are proved only of the crossings that the page has read.
- The proofs that you can cross, fetch a marble or win a rosette play perfectly. They press exact places at the very edge of what's safe, turn at a marble on an exact tick, and may wait 200 seconds on a perch. Nothing says how much slack a hand has.
- Distances are by the game's own measure. It's proved never to be less than a ruler's, so nothing touches you from farther than four knots. That it's at most 2.2 percent more is only tested, and a sock that's 7.9 knots away by a ruler can be out of reach.
- Times are counted in ticks, 30 to a second, and each perch's shape is taken from the code.

These are only tested:

- Much less patience is needed. Show me crosses six rooms, with every weave among them, in under two minutes each, and so do presses in two. In five of the six, the carpet is seen to be perfect again 20 seconds later.
- The arrow keys and Space alone cross two rooms. All three marbles can be had in one visit to the first room. Nothing says either of every room.
- Well-timed dashes win Tea and Tiptoe together in each of rooms 1 to 5. Nothing says that Tea can be won in the others.
- Seeds give rooms without a panic, and without falling back on the spare room.
- That the page saves a crossing once, on arrival, and shows what's saved: after a reload, in two tabs, when two cross the same room at once, and after "Forget everything". It plays on, and says so, when storage is full, damaged, refused or silent.
- Pausing. A game that's paused with a sock out or in a hug, while keys are pressed, ends with the same tally as one that wasn't, and the same colours at 230 places in the picture. Generated keys that go down in a pause, and repeat or come up after it, change neither your steering nor your aim.
- That the keys play once you're back in the room. Five ways of opening the help or the scrapbook are each tried with six ways of closing it. Choosing a room, and five ways of leaving the arrival, are each tried once.
- That the keys play after a cancelled click. On each button round the room, a mouse and a finger slide off, a touch is interrupted, and the right button is clicked. A phone's long press is only imitated.
- That T throws at where the mouse is, after it has moved over each dialog or a button.
- That a held key presses nothing. Space, Enter and Escape are each held as the help, the scrapbook or its question opens, or a button gets the focus, and Space as the arrival opens.
- The scrapbook's words, total and swatches, by keyboard and in a phone's window. With 500 rooms it opens in about a quarter of a second of the page's own work. Painting it takes over a second the first time if the browser paints through a software GPU.
- That a press on a sock is an ordinary press, that Show me makes no detour for one, and that the tally, the picture and the arrival show the socks that you've got back.
- That a press, Space or steering is still obeyed once you have a marble, even if it takes you across a perch.
- The first room's targets. A press on the middle of each, or on any of eight places round its rim, clears the way once the carpet is still.
- That the page turns a mouse, keys and fingers into the right inputs, and ticks at the right rate. Generated sequences of gestures try what's still held down, Shift, the zoom and presses outside the house. On Chromium's emulated touch screen, the tests press, drag, steer and throw, with one finger and with two. A script tries each order in which two of a mouse's three buttons go down and up.
- How fast each colour really goes, how far a sock flies, that it tempts until it's flat and does so again when it's thrown again, the perches' shapes and the weaves.
- The picture. Tests with a GPU compare it with the pattern and the furniture's places, and look for bare boards, the heap, you, socks, marbles and pearls, hearts, chalk, and the kettle's steam and flame. That GPU is software, so the frame rate on a real one hasn't been measured.
- The layout. In the ordinary view, the whole house and every word and button are in the window, and none lies on the house. That's tried in 24 windows, from 320 by 260 up. In a much smaller one, the words leave no room for the house. In 16 windows, no button lies on the help's or the scrapbook's words as they're scrolled, and the help's button stays in view.

## Choices where the brief is silent

- Tufts run under the furniture, and can't touch you until the tick when they come out. A dangled foot is out of their reach.
- A tuft hears what's near its home. It prefers the newest sock, then a dangled foot, then running feet. The heap takes two thirds of a second to notice that a foot has gone, which is your head start.
- A thrown sock lies where it landed until you pick it up, leave the room or start over. One that's thrown from the kitchen may land out of reach, which is by the game's own measure. A hug doesn't reset the carpet.
- The step that gets you hugged picks up no sock, just as it picks up no marble. When the hug ends, you get any flat sock that's in reach of the middle of your perch.
- A press on a sock is an ordinary press, and Show me makes no detour for one, though it picks up any that it passes. "Socks still on" is what you wore as you reached the kitchen.
- Of several fingers, a mouse and the arrows, only what was pressed last drags or steers, and a press that throws a sock does neither. Space, X and Show me take over from whatever is still down. A held key runs its command once.
- An arrow takes over from a dash, and one that goes down in a hug has to be pressed again. The Shift that you hold for ? counts as Shift. R and ? do nothing while the arrival shows.
- A press presses, drags and lets go as usual while another of the mouse's buttons is down, and a middle click is a press. A finger can't tap a button while another is down.
- T throws at the mouse even if it moved over a dialog or a button. An aim that's being taken by the keys ignores a mouse over a dialog or a button, but a move over the room takes it over.
- Only the first half of a double click closes a dialog. If the second lands on the carpet, it's a press there.
- A press outside the walls does nothing, though a right click there throws a sock. A press near two marbles goes for the nearer. Whatever you press before a room is shown, or while the GPU is lost, is forgotten.
- A reload restarts the room, so the room that the game chooses is put in the address. An address whose room makes no sense counts as having none.
- Times are kept and compared in tenths, as they're shown, so 35.6 never beats 35.6.
- Once a room's three marbles are collected, each later arrival shows Marbles as won, though not as new. Show me in the kitchen comes too late to make a visit practice.
- Each crossing is saved by itself and never rewritten, and the scrapbook is added up from them. One that can't be saved still shows, and is saved with the next if the page stays open. "Forget everything" in another tab doesn't reach it. One that can't be read is left alone. The game waits five seconds at most for the scrapbook before it chooses a room.
- An arrow that's held right through a pause goes on steering. One that goes down in a pause has to be pressed again, and a Shift that does counts only for arrows that are pressed afterward. A drag ends when the pause begins.
- A few tufts are drawn larger than the rest, so that their faces show, and those in a heap bounce. Neither changes who touches you.
- The house moves and shrinks only as far as it must to clear the words, and holds still when the advice changes. The words may lie over a close-up or a hug.

## The code

Beside rules/, weaves/ designs the patterns and picture/ draws everything. visit.stet joins a game to its controls and its race, hands.stet, gestures.stet and keys.stet turn what hands do into its inputs, session.stet runs the frames, and keeping.stet saves the scrapbook. app.stet, hud.stet, arrival.stet, album.stet and prizes.stet are the page, whose dialogs are drawn through overlay.stet so that the room gets the keys back. walkthroughs/ isn't part of the page: it plays a visit by its inputs, to prove what a player can do.

The page uses Stet's look, icons, dialog, tooltips and shortcuts. It leaves out extra/zoomable, which takes over the dragging and the arrow keys that the game is played with, and toasts, since the advice has to stay for as long as it applies. The scrapbook is a grid of picture cards in one fixed order, so it leaves out extra/data_table, which is for sorting and filtering rows, and a loop's `row_height`, which can't do a grid.
