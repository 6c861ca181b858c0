# Panning for the Ring

This is a quiet game of panning for gold, played in a browser. You look down on a pan of river gravel, and among its 14,000 grains are 300 flakes of gold and one lost ring. Swirl it and the heavy grains work downward. Tilt it and the water takes the top ones over the lip, to a heap on the sandbar. The aim is to wash away the gravel, keep the gold and collect all five rings.

## Your first pan

You need Stet, and a browser that has WebGPU. Run this in the project's folder, and open http://127.0.0.1:8080.

    stet run

The page opens with a prospector at work, whose fingertip shows the gestures.

1. Press **Take the pan**, and then **New gravel**, so that the load is all your own.
2. Hold **S** for 4 seconds to swirl. The slice at the side shows the gold sinking.
3. Hold the **right arrow** for 6 seconds to pour. "Grains in the pan" goes down.
4. Go on swirling and pouring in turn. Crescents of garnet, black sand and gold appear as the load thins, and the ring usually turns up.
5. After about twelve rounds, the pan is light enough to weigh. Press **Weigh in**.

The logbook opens at your first entry, which says something like "294 gold in 1,659 grains, after 2:01". Each lot of gravel is different, so your numbers will be too.

## How it's played

### The pan

| To | With a pointer or a finger | With keys |
|-|-|-|
| Loosen and sort the gravel | Drag in circles inside the pan | Hold S |
| Pour off the top | Drag past the rim and hold. Farther is steeper | Hold an arrow |
| Take on more water | Let go | Let go |

A pointer outweighs the keys. Of several fingers, the latest that's still down holds the pan, and when it lifts or is interrupted, the latest of the others takes over from where it is now. A mouse or a pen counts as a finger. A mouse holds only by its main button, and no context menu opens while a pointer holds the pan. A key is let go when it comes up, whatever letter it types by then, and Command lets go of them all. Everything is let go when the window loses the focus.

**Scoop the heap** throws up to a quarter of the gravel back, latest discards first, once for each press. **New gravel** starts a new lot, with another ring.

Take hold of the pan, or press Take the pan, to take over from the prospector, and press **Just watch** to hand it back. The prospector scoops only for a ring that's in the heap, and never weighs in. They stop to admire a pan whose ring is found and still there, once it has under 1,100 grains, of which under half are quartz and slate. Then they move on to new gravel, or hand the pan back if it has your unweighed work in it.

### The gravel

- A lot's grains are all placed at the start, with the ring in the pan. Each is always in the pan or the heap, and none is lost, made or doubled.
- Each cell of the pan holds a stack of at most 12 grains, which move only by sinking, washing, going over the lip or being scooped.
- A grain that's shaken trades places with the one beneath exactly if both are loose and it's the denser. So sinking never moves a packed grain or lifts gold. Loosening and packing move nothing.
- Water takes only the top grain of a stack. It puts that on top of a neighboring stack or, from a cell at the lip, on top of the heap, which grows in no other way.
- Only a scoop takes from the heap, and from its top.

Gravel that's piled at the lip may slide out without a pour.

The ring starts buried. It's found once no more than three grains have lain above it for two and a half seconds, counting only its own cell and the six around it, so part of its band may still be covered. A find is never undone, but the ring stays in the pan, so it can be buried or poured out again.

### Weighing in

**Weigh in** works while you have the pan, no scoop is under way and the pan holds under 2,000 grains. That target is always shown under the counts. The advice suggests weighing in once it would work and the ring is found and in the pan, unless you've just weighed it.

A weigh-in moves no grain. It writes an entry in the logbook, and opens that to show it.

- The entry has the gold and the grains that are in the pan, and the ring if it has been found and is there, even if it's buried again.
- Its grade is "Every flake" for 300 gold, "Careful" from 290, "Hasty" from 250, and otherwise "Careless".
- Its time is that played since this gravel came, rounded down. That includes the prospector's time, and leaves out any for which the game stood still.
- It's marked "Helped" if any of this gravel went over the lip while the prospector had the pan. Scooping it back doesn't undo that.

You can then pan on. Each lot has at most one entry, so weighing it again replaces that, for better or worse, and makes it the newest.

### The logbook

**Logbook** always works, even without WebGPU. It shows every entry, newest first, their total gold, the best pan and a place for each of the five rings, which is filled if an entry has that ring. The best pan has the most gold, then the fewest grains, and then is the older. A helped entry counts toward the total and the rings, but is never the best.

Once the saved entries have been read, each empty place has a button such as **Pan for the sapphire**, though the ring's engraving stays a secret. The button closes the logbook, gives you the pan and brings gravel that hides that ring, even if the last hid it too. It's a new lot like any other, so the ring still has to be found and weighed in. The choice is for that one lot, after which new gravel has another ring.

The logbook is saved in the browser, and all its tabs add to the same one. If the browser won't save, the logbook lasts for this visit and says so. The pan isn't saved, so a reload loses it.

A saved entry is left out, and the rest are kept, if it can't be read or if no weighing could give it. That means one with over 300 gold, 2,000 grains or more, more gold and ring than grains, an unknown ring or a negative number. A time that's merely too quick is believed.

### The two questions

New gravel and a ring's button ask **"Throw this pan back?"** if the pan has unweighed work in it, which means that you've held it or scooped since this gravel came or was last weighed. The briefest touch counts, but pressing Take the pan doesn't. **Throw it back** brings the gravel that you asked for, and writes no entry. Nothing else throws such work out while the page is open.

A weigh-in asks **"Weigh in without the ring?"** only if it would replace an entry that has a ring by one that has none, even if another entry has that ring. **Weigh it anyway** goes ahead.

**Keep panning** answers either question by changing nothing. The work stays unweighed, the pan stays with whoever had it, and a chosen ring is forgotten.

### When the game stands still

The game and its time stand still in a hidden tab, while the browser has taken its GPU away, and while the logbook or a question is open. The same game then goes on.

The logbook and the questions let go of the pan, and no key or pointer reaches it behind them. A key that's still down afterward takes hold again if it repeats. Escape closes the logbook, and answers a question as Keep panning does.

While the GPU is away, the buttons that need the game are disabled, including those of the rings, and they're hidden if the browser says that it has none. A question that's already open still works.

### Quick presses

A press is answered on the next frame, even while the game stands still. If several come within one frame, a weigh-in or a question gives way to a later press for gravel or a weigh-in, and no question is asked over the logbook. If Just watch is pressed in the same frame as a ring is chosen, you get the pan.

A click or a tap does nothing if it begins within half a second and 30 pixels of one that opened or closed the logbook or a question, even if it goes on to a drag. So a double click neither answers a question nor takes hold of the pan. Keys and other clicks aren't held up.

### Limits

The smallest windows are 320x500 upright and 640x320 on their side, with a touch screen or a mouse. From those up, all the words and buttons show whole, and none covers another, the resting pan, a full heap or the slice, apart from the slice's own caption. The scene shrinks to make room, but keeps its size as the words change, though a much wider font may take a line's height from it. A touch screen's buttons are 44 pixels tall. In a smaller window the panels may overlap, and at 280 pixels tall or less the scene lies under them.

Text follows the browser's font size, up to 24, as far as the window has room, and is never smaller than usual. It's an eighth larger at 360x563 upright or 720x360 on its side, and below those it shrinks back to the usual size. It reaches 24 at 480x750 or 960x480, or at 1152x672 in a window that's over 1000x560, where the type is larger to begin with.

The logbook and the questions can be zoomed with two fingers, and the page stays zoomed when they close. While it is, fingers and pens slide and zoom the page, and neither hold the pan nor count as work. Pinch it back to its full size to pan on.

Below 10 frames a second the game slows down, so an entry's time is less than the time that passed. The trout and the leaves jump to new places once an hour, when the world's clock starts over.

## What's proved, and what's only tested

    stet prove              # proves the claims
    stet test --scripts     # runs the tests and the scripts in test/, which takes some minutes

These are proved:

- **The gravel** has exactly its 14,000 grains, 300 gold and one ring, and keeps the five rules that are listed for it. Its history, which only proofs keep, has to lead by the four moves to where each grain is now, so code that moved a grain in any other way wouldn't pass.
- **New gravel,** and any scoop after a lot's opening one, come only when you or the prospector ask. A scoop keeps to its limit, and while you have the pan, each press is one scoop. New gravel hides the ring that you chose, or else another than the last, and a chosen lot starts afresh and in your hands.
- **The ring** is found only while it's in the pan, stays found, and is weighed in only from the gravel in which it was found.
- **The counts and the advice** are true. The ring is said to have gone over the lip only if it's in the heap, to be lost only until it's found, and to be "there" only while it's in the pan. A pan is called good, or mostly heavy, only if under half of it is quartz and slate. Weighing in is advised only when it would work.
- **The prospector** scoops and asks for new gravel only as described.
- **A weigh-in** comes only when you ask, and is granted exactly when it should be. It moves no grain, all that its entry says is right, and nothing else writes an entry.
- **Each question** is asked exactly when it should be, and asking changes nothing. Your work, or an entry's ring, is given up only after a yes.
- **An earlier press** for gravel or a weigh-in is never answered in place of a later one in the same frame.
- **The logbook** lists each entry that it's given once, in order, with the right total, rings and best pan.
- **The right finger** holds the pan, and a key is let go when it comes up. Neither pressing nor releasing a key changes another, apart from Command.
- **The world's clock** keeps time with the game's steps to within 2%, however long it runs.

The proofs begin once a press or a key has reached the game, or the browser has given back its entries, and they end with the counts and the advice. They count time in the game's steps, at 60 to the second, and not by a real clock. They're about calls that return, and an index or a sum that isn't proved safe is checked at run time, where a failure would stop the game.

The rest is only tested:

- The proofs don't say that anything ever moves, or which grains the physics chooses. They also take on trust each cell's list of neighbors, which a test checks for every cell.
- The pan's motion, when the ring lies clear and for how long, the rest of the advice, and that the prospector finishes and hands the pan back are only tested.
- So is all that passes between the browser and the game. That includes what each key does, getting a chosen ring from its button to the game, when Just watch takes effect, standing still, losing the GPU, double clicks and zooming.
- So are saving the entries, keeping one for each lot, dating a new one after the others, and looking up whether a lot's entry has a ring.
- So is all that the page shows, such as that each grain is drawn where the rules have it, that a discard never comes back across the top of the pan, and that a logbook of 200 entries can be read on the smallest screens. The layout, with a least width for the pan in each window, is tested in the fonts that Chromium has where the tests run.

Ripples and glints have only been looked at. Nothing has been run on a real GPU, touch screen or pen.

## The code

It's all in site/src.

- **The gravel's rules** are in whole numbers, in grain.stet, stack.stet, gravel.stet and deposit.stet, and moves.stet defines the four moves. The claims in world.stet and app.stet know `Gravel.new` as the only way to make gravel, so add any other way to them.
- **The physics** is in dish.stet (the pan's shape), pan.stet (its motion and its water) and sediment.stet (what that does to the grains).
- **The game** plays a frame in game.stet. acts.stet has what the player can ask for, and which press wins. world.stet is one lot of gravel, lot.stet keeps what has been done with it, and keepsake.stet says which ring it hides. search.stet finds the ring, prospector.stet pans, and report.stet gives the counts and the advice.
- **The logbook** has its rules in weighing.stet and logbook.stet. entries.stet saves it, and logbook_view.stet shows it. saved/ records the layout of an entry, so run `stet accept` if that changes.
- **The page** runs its frames in app.stet, and shows its words and buttons in panel.stet. overlay.stet keeps what's open, questions.stet asks the questions, and gpu_status.stet and zoom.stet follow the browser. site/style.css begins with a guide to its layouts, each of which leaves a clearing for layout.stet to fit the scene into.
- **The player's input** goes through input.stet, which also keeps who has the pan. pressed.stet keeps what's held down, hands.stet turns that into a grip, and clicks.stet ignores the rest of a double click.
- **The picture** is in scene/, where painter.stet is the place to start. It only reads the world.
- **The tests** are beside the files that they test, apart from weigh_in.tests and chosen_ring.tests, which go through the whole page. Page tests share page_helpers.tests and picture_helpers.tests. The scripts in the project's test/ drive Chromium itself, for what a page test can't do.

The page uses Stet's look, its icons, its dialogs and its data table. It leaves out the shortcuts widget, which runs a command on a key press, because the keys here are held. It leaves out toasts, because the advice and the warning that the logbook isn't saved have to stay for as long as they apply.
