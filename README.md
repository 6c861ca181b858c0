# Panning for the Ring

A pan of river gravel, seen from above. Among its 14,000 grains are 300 flakes of gold and one lost ring. Swirl it and the heavy grains work downward. Tilt it and the water takes the top ones over the lip, to a heap on the sandbar. As the load thins, crescents of garnet, black sand and gold appear along its edge. A slice at the side shows what's going on under the surface.

| To | With a pointer or a finger | With keys |
|-|-|-|
| Loosen and sort the gravel | Drag in circles inside the pan | Hold S |
| Pour off the top | Drag past the rim and hold. Farther is steeper | Hold an arrow |
| Take on more water | Let go | Let go |

**Scoop the heap** throws up to a quarter of the gravel back, latest discards first. **New gravel** starts a new world, with another ring. The page opens with a prospector at work, whose fingertip shows the gestures. Touch the pan to take over, and press **Just watch** to hand it back. Once the pan is clean, the prospector moves on to new gravel.

The ring is found when it has lain nearly uncovered for two and a half seconds. It stays in the pan, as the gold does, so it can be lost again.

It's written in Stet, and needs a browser that has WebGPU.

    stet run      # serves it at http://127.0.0.1:8080
    stet prove    # proves the rules
    stet test     # runs the tests, which take a few minutes in Chromium

## The rules

These are proved:

- **The gold and the ring are placed at the start.** A deposit has 14,000 distinct grains, of which exactly 300 are gold and exactly one is the ring. No step of the world changes which grains were placed.
- **Every grain is in the pan or the heap.** None is lost, made or doubled. The report's two counts of gold add up to the gold that was placed.
- **A stack is short.** It never has more than 12 grains.
- **Only loosened grains change order, by their density.** When a grain is asked to sink, it trades places with the one beneath exactly if both are loose and it's the denser. Sinking never moves a packed grain or lifts gold. Loosening and packing move nothing.
- **Water takes only the top of a stack,** and puts it on top of another stack or of the heap. A scoop takes only the top of the heap. Nothing else moves with them.

Other modules can move grains only by the methods of `Gravel`, so the physics can be changed without breaking these rules.

These are only tested:

- Which grains the physics chooses to move, and where to. Tests show that a still pan stays as it is, that swirling sinks the gold and spills nothing, that pouring leaves the minerals in bands, and that swirling between pours saves gold.
- That the ring starts buried, that it can be found, and that it can be scooped back from the heap.
- The pan's motion, the controls, the advice and the prospector.
- What the page shows. Tests open it with a GPU, read its text, and look for the river, the sandbar, the pan, quartz, black sand, gold, the heap, the spill, the slice, the ring, a trout and a leaf.

Ripples, glints and the layout of the panels have only been looked at, on a GPU that's drawn in software. It hasn't been run on a real GPU or a touch screen.

## The code

It's all in site/src.

- **The rules** are in whole numbers: grain.stet, stack.stet, gravel.stet and deposit.stet.
- **The physics** is in dish.stet (the pan's shape), pan.stet (its motion and its water) and sediment.stet (what that does to the grains).
- **The game** is in world.stet and game.stet, with search.stet, prospector.stet and report.stet.
- **The page** is app.stet, input.stet and panel.stet.
- **The picture** is in scene/. Start with painter.stet. The scene only reads the world, so losing the GPU loses no grain.

The page uses Stet's look and its icons. It leaves out the shortcuts widget, which runs a command on a key press, because the keys here are held. It leaves out toasts, because the advice has to stay for as long as it applies.
