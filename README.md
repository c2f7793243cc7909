# The Carpet Loves You

The carpet is eighty thousand affectionate tufts who want to hug your feet. You're on the sofa, and you need to reach the kitchen. Lure them aside, and run across the boards that they leave bare.

    stet run    # serves it at http://127.0.0.1:8080, for a browser that has WebGPU

- **Press the carpet** to dangle a foot that way. It stays out until you do something else.
- **Press the next perch**, or Space, to dash for it. Drag or use the arrow keys to steer.
- **Right-click**, or use the button, to throw one of your two socks. It's a decoy for nine seconds.
- **Read the pattern.** Reds sprint, and hear from far away. Blues dawdle, and those that don't hear you are left as islands. Golds follow a red or a blue neighbour.
- Three marbles are lost under each carpet, if you'll risk a detour. **Show me** crosses the room for you, and **Look closer** shows the tufts' faces.

Each room's number is its seed, as in `?room=7`, and gives it its furniture and one of five weaves.

## The rules

The rules are in site/src/rules, in whole numbers, and the page runs that same code on every tuft. A *knot* is the distance between two tufts at rest. These are proved, of calls that return:

- **Tufts never appear or disappear.** After every tick there are the same 80,000, each with its own colour and home, and none has moved as much as three knots (carpet.stet).
- **You lose only when one that's out in the open touches you.** A hug starts exactly when you're on the floor, and a tuft's middle is within four knots of your feet and under no piece of furniture. A piece covers just the places where you could stand on it. The kitchen isn't furniture, so a tuft on its threshold counts. The game's measure of distance is never less than a ruler's, and you never count as on the floor while you're on a perch. The hug ends with you on your last perch (game.stet).
- **An ignored carpet restores its pattern perfectly.** However the tufts are scattered, after 67 seconds with nothing to lure them each is exactly on its own knot (settling.stet).
- **Every room can be crossed without a sock.** crossing.stet plays the real game by dangling, waiting and dashing, and reaches the kitchen with no hug and no sock thrown, in any room and on any carpet. That holds because each arrangement of furniture is checked as it's made, and another is tried if it fails. The proof waits over three minutes on each perch.

These are only tested:

- Much less patience is needed. In five rooms, one of each weave, Show me crosses in under two minutes, and the carpet is perfect again 20 seconds later.
- Seeds give rooms without a panic, and without falling back on the one spare room.
- How fast each colour really goes, what a sock does, the marbles, the controls and the weaves. Nothing says that every marble can be fetched.
- The picture. Tests with a GPU compare it with the pattern and the furniture's places, and look for bare boards, the heap, you, socks, marbles, hearts and chalk. That GPU is software, so the frame rate on a real one hasn't been measured.
- The layout. In the ordinary view, the whole house and every word and button are in the window, and none lies on the house. That's tried in 24 windows, from 320 by 260 up. In a much smaller one, the words leave no room for the house.

## Choices where the brief is silent

- Tufts run under the furniture, and can't touch you until the tick when they come out. A dangled foot is out of their reach.
- A tuft hears what's near its home. It prefers the newest sock, then a dangled foot, then running feet. The heap takes two thirds of a second to notice that a foot has gone, which is your head start.
- A thrown sock is gone until the next room, or until you start over. A hug doesn't reset the carpet.
- A few tufts are drawn larger than the rest, so that their faces show, and those in a heap bounce. Neither changes who touches you.
- The house moves and shrinks only as far as it must to clear the words, and holds still when the advice changes. The words may lie over a close-up or a hug.

## The code

Beside rules/, weaves/ designs the patterns and picture/ draws everything. visit.stet joins a game to its controls, session.stet runs the frames, and app.stet and hud.stet are the page.

The page uses Stet's look, icons, dialog, tooltips and shortcuts. It leaves out extra/zoomable, which takes over the dragging and the arrow keys that the game is played with, and toasts, since the advice has to stay for as long as it applies.
