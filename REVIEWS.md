# Reviews

These say what was found at the time. The three bugs below have since been fixed, as have the double click on Close and the ring that a second weigh-in took without warning. README.md says what holds today.

## 2027-01-08, of 617798d

### Bug: "Pan for the diamond" can bring another ring

It takes a press in the two seconds after the GPU is lost, while the buttons still show, so it's rare.

- **Input.** Hold the right arrow for 4 seconds. Lose the GPU (`tab.lose_gpu(missing_for: 1s)`). After 300 ms press **New gravel**, which seems to do nothing, and after 700 ms more press **Logbook**. Wait 5 seconds, by when the GPU is back. Press **Pan for the diamond**, and then **Throw it back**. Press **Just watch** until the ring is found.
- **Right answer.** The diamond. The ticket says that gravel that's brought for a ring hides that ring and no other, and README.md that "Throw it back brings the ring that you chose".
- **What it did.** It threw the pan out, and then said "Found: a sapphire ring". Nothing shows that the choice was lost until that ring turns up. The built page in Chromium, with its GPU device destroyed, brought an amethyst. With no unweighed work, the same presses bring the diamond.
- **Likewise,** with a pan that can be weighed, press **Weigh in** in place of New gravel. Pan for the diamond then weighs the old pan and opens the logbook again, and no new gravel comes.

### For the owner to decide

Each of these was seen, and none is counted as a bug.

- **Weighing again can take a ring out of the logbook, with no warning.** Weigh in 140 gold with the ruby, pour until the ring goes over the lip, and weigh in again. "Rings: 1 of 5" becomes "Rings: 0 of 5", and the first entry can't be got back. README.md says "for better or worse", but the page doesn't, and rings are now something to collect.
- **A reload throws out unweighed work without asking,** though New gravel asks. README.md says that the pan isn't saved.
- **Below 10 frames a second, an entry's time is short.** The game slows down, and its time with it. At 5 frames a second, 144 seconds of panning were entered as 1:12.

### Tried, with nothing wrong

- Double taps, 150 and 280 ms apart, in Chromium's touch emulation, where a phone puts one button under another: a ring's over New gravel or Throw it back, and Logbook or Weigh in under a ring's. The second tap did nothing.
- Enter held on a ring's button, Escape three times, and the keys after the focused Scoop the heap is disabled.
- 300 seeds left alone for 10 seconds: none spilled a grain or showed its ring. The prospector finished 30 seeds in under 3 minutes each, and handed back 8 badly panned lots, one of which had its ring in the heap.
- A saved entry cut short, and one dated at the end of 9999. A new entry still came first, and outlasted a reload.
- A logbook of 2,001 entries opened in about 50 ms, with the right total.

All of this was on a GPU in software, mostly with drawing turned off.

## 2027-01-08, of 901e8d5

A second review, which looked where the first didn't. The code is the same, so the bug above is still open.

### Bug: on a phone, zooming in on the logbook can leave every button out of reach

- **Input.** On a 390x844 touch screen, open the **Logbook** and spread two fingers in the middle of it, as you would to look at a ring or read its engraving. At 1.8 times, tap **Pan for the ruby**. Then pinch to zoom out, or drag toward the buttons.
- **Right answer.** The whole page comes back, by itself or by that pinch, which does zoom out while the logbook is open. README.md says that the buttons all show on such a screen, and that "Logbook always works".
- **What it did.** The page stayed zoomed in, with all five buttons and the advice off the screen. Pinches and swipes at four heights, and a double tap, neither zoomed nor scrolled it. They moved the pan, and poured gravel out. It was still zoomed after a reload.
- **It can cost a finished pan,** and a slight zoom is enough. With 203 gold and a found ring in 1,928 grains, I opened the logbook, zoomed to 1.24 times near its top, slid it over to **Close** and tapped that. Weigh in couldn't be reached. Trying to zoom out poured away 321 grains, 2 of them gold, and reloading lost the pan.

That's the built page, in Chromium's phone emulation with its touch events. A real phone may have a way out that this doesn't, such as turning it on its side.

### Small bug: with the browser's larger text, the buttons cover the ring's line

- **Input.** Set the browser's font size to 24, which is Chromium's "Very large", and open the page at 1366x650, as on a small laptop.
- **Right answer.** No words are covered. README.md says that of any window from 640x320 up, and warns only that a wider font may take some room from the scene.
- **What it did.** Take the pan and Scoop the heap lie over "The ring is still lost.", which is where a found ring is named. At size 20 ("Large"), Take the pan overlaps that panel at 1280x600. At size 24 on a 360x640 phone, the counts' panel, the advice and Logbook run 9 pixels off the right edge.

### For the owner to decide

Both were seen, and neither is counted as a bug.

- **Wide circles inside the pan pour its water out.** The advice is to "drag in circles inside the pan". At nine tenths of the way to the rim and a turn every 1.5 seconds, it said "The pan is dry" after 20 seconds. At eight tenths it stayed full. No gold was lost.
- **A double click on Close counts as work,** since the second click lands on the scene. So New gravel asks "Throw this pan back?" of a pan that has just been weighed.

### Tried, with nothing wrong

- The prospector on 25 lots in an upright window, and on 12 that had been swirled and poured at once, 4 of them with the ring in the heap, up to 3,400 grains down. All were finished, the slowest in 243 seconds.
- Clearing the site's data during play, and then weighing in: the entry outlasted a reload. Leaving the page and coming Back kept the pan, and showed an entry that another tab had made meanwhile.
- Logbooks of 60 to 5,000 entries, by the End key, the scroll bar and a jump to the middle. The total of the 5,000 was right, and its oldest entry could be read at 320x500. One jump showed no rows after 0.7 seconds on a busy machine, and 12 more tries didn't repeat that.
- Enter held on New gravel didn't throw the pan back, and Throw it back isn't under New gravel in any of 14 windows. Double clicks on Weigh in and Logbook left the logbook open. A click on a disabled button didn't take the pan, and a mouse that was released outside the window let go.
- Ten minutes of the game's time, and 100 presses of New gravel, didn't grow the script's memory. The browser's own stayed about level over 6,600 frames.
- Windows from 1x1 to 9000x500, forced colors, and plain HTTP, where the page says that it needs WebGPU and the logbook opens.

All of this was on a GPU in software, with drawing turned off except for pictures.
