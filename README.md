# Panning for the Ring

A pan of river gravel, seen from above. Among its 14,000 grains are 300 flakes of gold and one lost ring. Swirl it and the heavy grains work downward. Tilt it and the water takes the top ones over the lip, to a heap on the sandbar. As the load thins, crescents of garnet, black sand and gold appear along its edge. A slice at the side shows what's going on under the surface.

| To | With a pointer or a finger | With keys |
|-|-|-|
| Loosen and sort the gravel | Drag in circles inside the pan | Hold S |
| Pour off the top | Drag past the rim and hold. Farther is steeper | Hold an arrow |
| Take on more water | Let go | Let go |

**Scoop the heap** throws up to a quarter of the gravel back, latest discards first. **New gravel** starts a new world, with another ring. The page opens with a prospector at work, whose fingertip shows the gestures. Touch the pan to take over, and press **Just watch** to hand it back. Once the pan is clean, the prospector moves on to new gravel, or hands the pan back if it has your unweighed work in it.

Gravel that's piled at the lip may slide out without a pour, top grain first.

A find counts only the ring's cell and the six around it. The ring is found when no more than three grains in those have lain above it for two and a half seconds, so part of its band may still be covered. It stays in the pan, as the gold does, so it can be lost again.

It's written in Stet, and needs a browser that has WebGPU. The smallest windows are **320x500** upright and **640x320** on their side, with a touch screen or a mouse. In a smaller one the panels may overlap, and at 280 pixels tall or less the scene lies under them.

Text follows the browser's font size, up to 24, as far as the window has room for it, and is never smaller than usual. The smallest windows for larger text are **360x563** upright and **720x360** on their side, where it's an eighth larger. Below those it shrinks back to the usual size, so that nothing is covered. It reaches a size of 24 at 480x750 or 960x480, or at 1152x672 in a window that's over 1000x560, where the type is larger to begin with.

    stet run      # serves it at http://127.0.0.1:8080
    stet prove    # proves the rules
    stet test     # runs the tests, which take some minutes in Chromium. --scripts adds test/

## Weighing in, and the logbook

**Weigh in** works while you have the pan, no scoop is under way and the pan holds under 2,000 grains. It moves no grain. It writes an entry in the logbook, and opens that to show it. An entry has:

- The gold in the pan, and the grains in the pan.
- A grade: "Every flake" for 300 gold, "Careful" from 290, "Hasty" from 250, and otherwise "Careless".
- The ring, if it has been found and is in the pan, even if it's buried again.
- The time played since this gravel came, rounded down. That includes the prospector's time, and leaves out any for which the game stood still, as it does in a hidden tab.
- "Helped", if any of this gravel went over the lip while the prospector had the pan. Scooping it back doesn't undo that.

The target is always shown under the counts. The advice suggests weighing in once that would work and the ring is found and in the pan, unless you've just weighed it.

You can then pan on. Each lot of gravel has at most one entry, so weighing it again replaces that, for better or worse, and makes it the newest. The prospector never weighs in.

If that would replace an entry that has a ring by one that has none, it first asks "Weigh in without the ring?", even if another entry has that ring. **Weigh it anyway** weighs it. **Keep panning** writes nothing, and the work stays unweighed. No other weigh-in asks.

**Logbook** always works, even without WebGPU. It shows every entry, newest first, their total gold, the best pan and a place for each of the five rings. The best pan has the most gold, then the fewest grains, and then is the older. A helped entry counts toward the total and the rings, but is never the best.

The logbook is saved in the browser, and all its tabs add to the same one. The pan isn't saved, so a reload loses it. If the browser won't save, the logbook lasts for this visit and says so. A saved entry that can't be read, or that no weighing could give, is left out, and the rest are kept. A time that's merely too quick is believed.

**New gravel** asks "Throw this pan back?" if you've held the pan or scooped since this gravel came or was last weighed. The briefest touch counts, but pressing **Take the pan** doesn't. While the page is open, such work is thrown out only by **Throw it back**, which writes no entry.

While the logbook or a question is open, the game and its time stand still, whatever held the pan is let go, and no key or pointer reaches it. A key that's still down afterward takes hold again if it repeats. Escape closes the logbook, and answers a question as Keep panning does.

## Panning for a missing ring

Each empty place in the logbook has a button that names its stone, such as **Pan for the sapphire**. The engraving stays a secret there until the ring is in an entry. There are no such buttons without WebGPU, or until the saved entries have been read.

The button closes the logbook, and brings fresh gravel that hides that ring, even if the last hid it too. You have the pan, as after Take the pan. It's a new lot like any other: its time starts at 0:00, it isn't helped, and its ring gets into the logbook only by being found and weighed in. The choice is for that one lot, so New gravel and the prospector then move on to another ring.

If the pan has your unweighed work in it, the button first asks "Throw this pan back?". **Throw it back** brings the ring that you chose. **Keep panning** forgets the choice, and leaves the pan with whoever had it.

## Presses

A click or a tap does nothing if it begins within **half a second and 30 pixels** of one that opened or closed the logbook or a question, even if it goes on to a drag. So a double click neither answers a question nor takes hold of the pan. Keys aren't held up, and two quick presses of Scoop the heap are two scoops.

A press is answered on the next frame, even while the game stands still. While the GPU is away, the buttons that need the game are disabled. Logbook still works, and so does a question that's already open.

If several buttons are pressed within one frame, a weigh-in or a question gives way to a later press for gravel or a weigh-in, and no question is asked over the logbook.

The logbook and the questions can be zoomed with two fingers, and the page stays zoomed when they close. While it is, fingers and pens slide and zoom the page, and neither hold the pan nor count as work. Pinch it back to its full size to pan on.

## The rules

These are proved:

- **The gold and the ring are placed at the start.** Every lot of gravel has 14,000 distinct grains, of which exactly 300 are gold and exactly one is the ring. The ring starts in the pan.
- **Only new gravel changes which grains were placed.** It comes only when the player or the prospector asks for it, and it has another ring unless the player chose one.
- **Gravel that's brought for a ring hides that ring, and no other.** It's a new lot, with no time, help or work and with its ring still lost, and the prospector doesn't start on it. Getting your choice from the button to the game is only tested.
- **A ring is weighed in only after it has been found in that same gravel,** so asking for one doesn't win it. The logbook has a ring only if an entry does.
- **Every grain is in the pan or the heap.** None is lost, made or doubled. The four counts are those of the pan and the heap.
- **A stack is short.** It never has more than 12 grains.
- **Grains move only by sinking, washing, going over the lip or being scooped.** The next three rules say what those do.
- **Only loosened grains change order, by their density.** A grain that's shaken trades places with the one beneath exactly if both are loose and it's the denser. Sinking never moves a packed grain or lifts gold. Loosening and packing move nothing.
- **Water takes only the top of a stack.** It puts that on top of a neighboring stack or, from a cell at the lip, on top of the heap. Nothing else moves with it, and the heap grows in no other way.
- **Only a scoop takes from the heap,** and from its top. After the opening one, a scoop comes only when it's asked for, and takes no more than a quarter of the gravel. While the player has the pan, each press is exactly one scoop.
- **The ring is found only while it's in the pan,** and a find is never undone.
- **What the advice says of the ring and the load is true.** The ring is said to have gone over the lip only if it's in the heap, to be lost only until it's found, and to be "there" only while it's in the pan. A pan is called good, or mostly heavy, only if under half of it is quartz and slate.
- **The prospector** scoops only for a ring that's in the heap, and asks for new gravel only after stopping to admire the pan. At that moment the ring has been found and is in the pan, with under 1,100 grains, of which under half are quartz and slate.
- **A weighing says exactly what's in the pan:** its gold, its grains, and the ring exactly if that's found and there. It comes only when the player asks for it, and is granted exactly if they have the pan, no scoop is under way, there are under 2,000 grains and it needn't ask first. It moves no grain. The grades go by the counts above, and only a weighing writes an entry.
- **An entry loses its ring only after a yes to "Weigh in without the ring?".** A weigh-in asks exactly when it would otherwise do that, and asking changes nothing in the game. Looking up whether the gravel's entry has a ring is only tested.
- **An earlier press is never answered in place of a later one,** among the presses for gravel or a weigh-in that reach the game in one frame. If the latest is for gravel, it brings that gravel or asks about that very choice, and nothing is weighed.
- **Each lot has its own time and help.** Its time is its count of the game's steps, at 60 to the second, rounded down. It's helped exactly if a grain has gone over the lip while the prospector had the pan.
- **While the page is open, gravel with your unweighed work in it is replaced only after you've said yes,** whoever has the pan. Holding the pan and scooping count as work. New gravel or a ring's button asks exactly when there is some.
- **Weighing in is advised only when it would work.**
- **The logbook lists each entry that it's given once,** by when it was weighed, latest first. Its total, its rings and its best pan are as described above.
- **The pan is held by the latest finger that's still down,** and by nothing that has let go. When that one lifts or is interrupted, the latest of the others takes over, from where it is now. A mouse or a pen counts as a finger.
- **A key is let go when it comes up,** whatever letter it types by then. Pressing or releasing one changes no other, except that Command lets go of them all.
- **The world's clock keeps time with the game's steps,** to within 2%, however long it runs. It starts over each hour, when the trout and the leaves jump to new places.

The gravel has a history of its moves, which only proofs keep. It has to lead from the heap at the start to where each grain is now, every entry has to be one of the four moves, and no frame can take one back. So code that moved grains in any other way wouldn't pass `stet prove`, wherever it was written.

This is where the proofs stop:

- They go by each cell's list of neighbors. A test checks, for every cell, that those are the cells that touch it, and that one is missing only over the lip.
- They don't say that anything ever moves, or which grains the physics loosens or washes.
- They begin once a press or a key has reached the game, and end with the counts and the advice that it gives back. Passing on the browser's events, what each key does, and showing the results are only tested.
- They don't put Just watch in order with the other presses. If it's pressed within the same frame as a ring is chosen, the player gets the pan.
- They count time in the game's steps, and not by a real clock. Below 10 frames a second the game slows down, so an entry's time is less than the time that passed.
- The logbook's proofs begin with the entries that the browser gives back. Saving them, keeping one for each lot, and dating a new one after all the others are only tested.
- The rule that new gravel has to be asked for knows `Gravel.new` as the only way to make gravel. If gravel.stet gets another, add it to the claims in world.stet and app.stet that name that one.
- They're about calls that return. Indexes and sums that the compiler can't prove safe are checked at run time, and a failed check would stop the game.

These are only tested:

- Which grains the physics chooses to move, and which way. Tests show that a still pan stays as it is, that swirling a fresh load sinks the gold and spills nothing, that the load slides the way that the pan tips, that pouring leaves the minerals in bands, and that swirling between pours saves gold. Another pins the counts that a run of keys leaves.
- That the ring starts buried, that it lies clear under three grains or fewer, that finding it takes two and a half seconds, and that it can be scooped back from the heap.
- The pan's motion, which stays within its limits under generated gestures, windows and frame rates.
- The controls. In the page, tests hold each arrow, use up to three fingers and both of a mouse's buttons, interrupt a touch, and take the focus away during a drag and while a key is held. A model of a Mac's keyboard tries modifiers, and letters that aren't Latin.
- That no context menu opens while a pointer holds the pan, that asking for one doesn't let go, and that it's left to the browser at other times. A mouse lets go with its main button, even if another is still down. test/context_menu.mjs checks these in Chromium.
- That losing the GPU doesn't start a new game, and that losing the focus lets go of the pan.
- The rest of the advice, that the prospector gets the job done, and that they hand the pan back.
- That no press is left waiting while the GPU is away or the logbook is open, and which buttons are disabled. test/one_frame.mjs presses several within a frame.
- That the game stands still behind the logbook and the questions, that they let go of the pan, and that they work by keyboard.
- Double clicks. Tests follow each way to open or close the logbook or "Throw this pan back?" with more clicks and taps, inside the limits. They try some just outside them, and double-click Weigh in and Weigh it anyway.
- Zooming. In Chromium's phone emulation, test/zoom.mjs pinches the page back after Close, a ring's button, Keep panning and a reload. A pen hasn't been tried.
- The rings' buttons: which places have one, that each asks for the ring that it names, that the page carries the choice through the question and forgets it after a no, and that the page then leaves the pan with the player. Tests also use them by keyboard, and tap them in the smallest windows.
- Saving. Tests weigh in from two tabs at once, with the storage full and after a clock that was ahead, and damage saved entries. test/no_storage.mjs refuses the page any storage. An entry counts as one that no weighing could give if it has over 300 gold, 2,000 grains or more, more gold and ring than grains, an unknown ring or a negative number.
- What the logbook shows, and that 200 entries and five rings can be read on the smallest screens.
- What the page shows. Tests open it with a GPU, read its text, and look for the river, the sandbar, the pan, quartz, black sand, gold, the heap, the spill, the slice, the ring, a trout and a leaf. They check that the game is drawn again after the GPU is lost, even behind a hidden tab.
- That in a window that's large enough, all the words and buttons show whole, and none covers another, the resting pan, a full heap or the slice, apart from the slice's own caption. The scene shrinks to make room, but keeps its size as the words change, and a touch screen's buttons are 44 pixels tall. The pan has at least nine tenths of the width that it had before there was a logbook. test/panels.mjs tries every piece of advice, every ring and the largest counts, at font sizes of 16, 20 and 24, and checks that the words grow. test/large_text.mjs tries the caption, a question and an empty logbook at the larger two. That's in the fonts that Chromium has where the tests run, and a much wider font may take a line's height from the scene.
- That each grain is shown where the rules have it, and that a discard never comes back across the top of the pan.

Ripples and glints have only been looked at, on a GPU that's drawn in software. It hasn't been run on a real GPU or a touch screen.

## The code

It's all in site/src.

- **The rules** are in whole numbers: grain.stet, stack.stet, gravel.stet and deposit.stet. moves.stet defines the four moves.
- **The physics** is in dish.stet (the pan's shape), pan.stet (its motion and its water) and sediment.stet (what that does to the grains).
- **The game** is in world.stet and game.stet, with search.stet, prospector.stet and report.stet. keepsake.stet says which ring a seed hides. lot.stet keeps what has been done with the gravel, and weighs it.
- **The logbook** has its rules in weighing.stet and logbook.stet. entries.stet saves it, and logbook_view.stet shows it. saved/ records the layout of an entry, so run `stet accept` if that changes.
- **The page** is app.stet, input.stet and panel.stet. What's held down is in pressed.stet, and hands.stet turns that into a grip on the pan. clicks.stet ignores the rest of a double click. style.css leaves a clearing between the panels, and layout.stet fits the scene into it.
- **The picture** is in scene/. Start with painter.stet. The scene only reads the world, so losing the GPU loses no grain.

The page uses Stet's look, its icons, its dialogs and its data table. It leaves out the shortcuts widget, which runs a command on a key press, because the keys here are held. It leaves out toasts, because the advice and the warning that the logbook isn't saved have to stay for as long as they apply.
