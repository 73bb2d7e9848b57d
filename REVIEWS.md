# Reviews

The bugs and questions of the two reviews below have all been fixed or settled. README.md says how
the page behaves now.

## 2027-01-08, at da0ed25

One bug, and four cases for the owner. All were seen in the built page, in Chromium.

### What I tried

- Real keys, clicks and touches: the switches, drawing, a drag that leaves the map, a second finger,
  keys after the focus is lost or with the Legend open, and a key held down.
- 330 hasty changes to a road, and then Next map and Back, which gave the road back whole.
- Eleven odd or damaged links, map 9999, an empty road, and one whole story (the ticket's case 6).
- 2,400 random presses on a stand-in clock, with up to 0.3 s of latency. With Self-playing off, the
  pitches sent to Web Audio matched the inset's lit notes, folded as the address said. At rest, the
  address, the switches and the inset agreed. Nothing panicked.
- Twenty-one sizes of screen.

I didn't listen to it, or try another browser or a real phone.

### Bug: a fold soon after a gust loses the gust's voice

- **Input.** Open `?map=314&folds=l32` and press Gust. The map is slapped shut after about 2
  seconds, and plays again. Four seconds after Gust, press Fold down.
- **Right answer.** The river blows in: 2 folds, 56 notes, and River on. README.md says "A gust
  blows in a voice that's missing, the river first", and its only exceptions are for a switch, or a
  map with both voices. The ticket says so too. Left alone, this gust brings the river after 8
  seconds.
- **What it did.** 25 seconds later there were 2 folds and 40 notes, with River off. Nothing shows
  that a voice is still to come in the 6 seconds after the slap, or that it was lost.
- Unfold and Open flat lose it too. So does a second Gust: two gusts 4 seconds apart bring only the
  river (56 notes), where they should bring both voices (80).

### For the owner to decide

1. **Should a gust bring back a voice that was switched off while the map moved?** On
   `?map=314&voices=3`, press Left, and then R and G while the flap is in the air. River shows off
   before G is pressed, but the gust brings nothing: 64 notes. The same keys pressed slowly end with
   80. README.md allows it ("A gust that began with both voices on the map brings none"), but the
   ticket asks for "even one that I switched off".
2. **Should a switch keep the folds once a corner is lifting?** On
   `?map=314&voices=3&folds=l32d10l16d5l8l4l2l1`, turn Self-playing on, press Play, and press R as
   the corner lifts. Self-playing goes off and the address gains the 8 folds, and then they all
   spring open. README.md says so, but someone who pressed R to hear the chord without the river
   loses it.
3. **Should the map and the switches fit together on a small phone on its side?** They do at 800 by
   390 and 640 by 360. At 568 by 320 and 640 by 280, the page opens scrolled down to the controls,
   with about three quarters of the map off the screen. At its top, both switches are out of view.
4. **Should two presses of a switch cancel out during Next map?** On `?map=314&voices=2`, press N,
   and then R twice as the map blows away. Map 315 arrives with the river (57 notes), where N alone
   gives 41. README.md says both that a second press "takes that back", and that a press after Next
   map "is for the new map".

## 2027-01-08, at e6d1515

One small bug, and four cases for the owner. All were seen in the built page, in Chromium. The review
above used a stand-in clock and read the inset, so this one used the real clock and read the canvas.
The code hasn't changed since then, so that review's bug is still open.

### What I tried

- The browser's own audio, in real time: when each note starts and lights, at full speed and with
  the processor slowed fourfold. At full speed, none of the 1,423 notes of map 2718's story was over
  10 ms late.
- Six thick maps at full volume, through a gust and Open flat. Nothing clipped, and the peak was 0.93.
- 160 random links with drawn roads and up to 13 folds, overhanging ones included. The canvas's beads
  matched a paper model of my own. 40 more, each with one impossible fold, were all called damaged.
- Back and Forward with two drawings, after a reload, and after leaving the page.
- Drags that fold, and clicks at the map's corners and creases on five screens, one of them scrolled.
- Caps Lock, a Russian keyboard, slow typing, keys after the volume slider, and forced colors.

I didn't listen to it, or try another browser, a sound card or a real phone.

### Bug: the first chord of a tall map sounds before it lights, and comes in raggedly

- **Input.** Open `?map=314&voices=3&folds=l32l16l8l4l2l1` in a new tab, and press Play.
- **Right answer.** The column's 27 beads sound together, and light as they sound. SPEC.md asks for
  "each note lighting as it sounds", and README.md's tests hold the road's notes to 30 ms.
- **What it did.** The picture froze for 0.3 seconds. Meanwhile the notes came in one after another,
  the last 0.23 to 0.27 seconds after the first, and no bead lit until the last had begun. That was
  so in all four runs. The chord is right when it next comes round.
- Six presses of Left on `?map=314&voices=3` do it too, by 0.11 to 0.14 seconds. So does the link to
  the usual last chord, `?map=314&voices=3&folds=l32d10l16d5l8l4l2l1`, by about 0.07.
- With the processor slowed fourfold, to stand in for a phone, those three are 1.0, 0.6 and 0.24
  seconds. The tall chord is then heard for over a second before anything lights.

### For the owner to decide

1. **Should Next map be able to lose a drawing for good?** Draw on map 314, press N, and draw on map
   315. Go Back to 314, and then press N to return to 315. It has its composed road, and the second
   drawing is gone from the history, so neither Back nor Forward finds it. Forward in place of N
   would have kept it. Browsers do drop the pages ahead, but nothing warns of it, and the Legend says
   that Back returns to a drawing.
2. **Should Back work while a drawing is still blowing away?** On a drawn map, press N, and Back half
   a second later. The browser leaves the page altogether. Forward does bring the drawing back.
3. **Should a digit wait longer for its arrow?** On `?map=314`, type 2 and then Left. A second apart,
   they fold two panels (`l48`). At 1.5 seconds or more, they fold the map in half (`l32`). Nothing
   shows that a digit is waiting, and neither the Legend nor README.md gives a time limit.
4. **Should the letter keys work on a keyboard that isn't Latin?** With a Russian layout, the keys in
   the places of R, T and D do nothing.
