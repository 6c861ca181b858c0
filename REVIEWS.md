# Reviews

## 2027-01-08, of 617798d

### Bug: "Pan for the diamond" can bring another ring

It takes a press in the two seconds after the GPU is lost, while the buttons still show, so it's rare.

- **Input.** Hold the right arrow for 4 seconds. Lose the GPU (`tab.lose_gpu(missing_for: 1s)`). After 300 ms press **New gravel**, which seems to do nothing, and after 700 ms more press **Logbook**. Wait 5 seconds, by when the GPU is back. Press **Pan for the diamond**, and then **Throw it back**. Press **Just watch** until the ring is found.
- **Right answer.** The diamond. The ticket says that gravel that's brought for a ring hides that ring and no other, and README.md that "Throw it back brings the ring that you chose".
- **What it did.** It threw the pan out, and then said "Found: a sapphire ring". Nothing shows that the choice was lost until that ring turns up. The built page in Chromium, with its GPU device destroyed, brought an amethyst. With no unweighed work, the same presses bring the diamond.
- **Likewise,** with a pan that can be weighed, press **Weigh in** in place of New gravel. Pan for the diamond then weighs the old pan and opens the logbook again, and no new gravel comes.

### For the owner to decide

Each of these was seen, and none is counted as a bug.

- **Weighing again can take a ring out of the logbook, with no warning.** Weigh in 140 gold with the ruby, pour until the ring goes over the lip, and weigh in again. "Rings: 1 of 5" becomes "Rings: 0 of 5", and the first entry can't be got back. README.md says "for better or worse", but the page doesn't, and rings are now something to collect.
- **A reload throws out unweighed work without asking,** though New gravel asks. README.md says that the pan isn't saved.
- **Below 10 frames a second, an entry's time is short.** The game slows down, and its time with it. At 5 frames a second, 144 seconds of panning were entered as 1:12.

### Tried, with nothing wrong

- Double taps, 150 and 280 ms apart, in Chromium's touch emulation, where a phone puts one button under another: a ring's over New gravel or Throw it back, and Logbook or Weigh in under a ring's. The second tap did nothing.
- Enter held on a ring's button, Escape three times, and the keys after the focused Scoop the heap is disabled.
- 300 seeds left alone for 10 seconds: none spilled a grain or showed its ring. The prospector finished 30 seeds in under 3 minutes each, and handed back 8 badly panned lots, one of which had its ring in the heap.
- A saved entry cut short, and one dated at the end of 9999. A new entry still came first, and outlasted a reload.
- A logbook of 2,001 entries opened in about 50 ms, with the right total.

All of this was on a GPU in software, mostly with drawing turned off.
