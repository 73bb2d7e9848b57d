# Reviews

## 2027-01-08, at da0ed25

One bug, and four cases for the owner. All were seen in the built page, in Chromium.

### What I tried

- Real keys, clicks and touches: the switches, drawing, a drag that leaves the map, a second finger,
  keys after the focus is lost or with the Legend open, and a key held down.
- 330 hasty changes to a road, and then Next map and Back, which gave the road back whole.
- Eleven odd or damaged links, map 9999, an empty road, and one whole story (the ticket's case 6).
- 2,400 random presses on a stand-in clock, with up to 0.3 s of latency. With Self-playing off, the
  pitches sent to Web Audio matched the inset's lit notes, folded as the address said. At rest, the
  address, the switches and the inset agreed. Nothing panicked.
- Twenty-one sizes of screen.

I didn't listen to it, or try another browser or a real phone.

### Bug: a fold soon after a gust loses the gust's voice

- **Input.** Open `?map=314&folds=l32` and press Gust. The map is slapped shut after about 2
  seconds, and plays again. Four seconds after Gust, press Fold down.
- **Right answer.** The river blows in: 2 folds, 56 notes, and River on. README.md says "A gust
  blows in a voice that's missing, the river first", and its only exceptions are for a switch, or a
  map with both voices. The ticket says so too. Left alone, this gust brings the river after 8
  seconds.
- **What it did.** 25 seconds later there were 2 folds and 40 notes, with River off. Nothing shows
  that a voice is still to come in the 6 seconds after the slap, or that it was lost.
- Unfold and Open flat lose it too. So does a second Gust: two gusts 4 seconds apart bring only the
  river (56 notes), where they should bring both voices (80).

### For the owner to decide

1. **Should a gust bring back a voice that was switched off while the map moved?** On
   `?map=314&voices=3`, press Left, and then R and G while the flap is in the air. River shows off
   before G is pressed, but the gust brings nothing: 64 notes. The same keys pressed slowly end with
   80. README.md allows it ("A gust that began with both voices on the map brings none"), but the
   ticket asks for "even one that I switched off".
2. **Should a switch keep the folds once a corner is lifting?** On
   `?map=314&voices=3&folds=l32d10l16d5l8l4l2l1`, turn Self-playing on, press Play, and press R as
   the corner lifts. Self-playing goes off and the address gains the 8 folds, and then they all
   spring open. README.md says so, but someone who pressed R to hear the chord without the river
   loses it.
3. **Should the map and the switches fit together on a small phone on its side?** They do at 800 by
   390 and 640 by 360. At 568 by 320 and 640 by 280, the page opens scrolled down to the controls,
   with about three quarters of the map off the screen. At its top, both switches are out of view.
4. **Should two presses of a switch cancel out during Next map?** On `?map=314&voices=2`, press N,
   and then R twice as the map blows away. Map 315 arrives with the river (57 notes), where N alone
   gives 41. README.md says both that a second press "takes that back", and that a press after Next
   map "is for the new map".
