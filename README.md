# Road Map in a Gale

A self-playing piece. The tune is a road on a stained-glass map, and two hands try to put the map
away in a gale. A sideways fold lays the tune backwards over itself, and a downward one turns it
over into the bass. Gusts rip it open again, and blow in a river and a railway. After about two
minutes it's one fat chord, a corner lifts, it all springs flat, and the next map blows in. The page
synthesizes every sound itself.

    stet run --watch    # serves the page, and prints its address
    stet test           # needs Node 22.15 or later, and Chromium
    stet prove

It's written in Stet, whose pages are experimental. It has been tried only in Chromium.

## Using it

Press **Play**. Every bead is a note: left to right is time, and higher up is higher in pitch. The
inset shows the same notes on the flat map, so you can see where each one came from.

To fold it yourself, drag one part of the map onto another, or use the buttons or the arrow keys.
The hands then wait until you turn **Self-playing** back on. **Legend** lists the other keys. A
map's number is the seed of its tune and its landscape, and the address keeps it, as in `?map=314`.

## The rules

1. What you hear is exactly what the folded map shows, and each note lights as it sounds.
2. Folding never loses a note.
3. Opening the map flat restores the original tune.

The brief leaves some cases open, and this is how they go.

- A note in the air has no time or pitch, so the band stops while a flap moves, and any note that's
  still ringing is damped. The piece also waits while its tab is hidden.
- The wind, the trombone and the noises of folding are effects, and have no beads.
- Notes of one voice that land on one spot are one larger bead and one louder tone. Once the map is
  a single column, an organ holds all of its notes.
- A river or a railway that has joined stays. When the map opens flat, it accompanies the original
  road.
- A gust that you ask for rips up to three creases. If none of them has room to be reversed, it
  slaps the map in half.

## What's proved

These hold for any notes and any folds, in calls that return. The claims are in site/src/rules.

- A fold mirrors its flap across the crease, in time or in pitch but not both, and makes the map
  smaller that way.
- However the map is folded, every note lies on it. No tick of the story takes a note away, except
  by changing maps.
- The notes chosen for a tick are all those in the playhead's column, and no others. While a loop
  plays, each note is chosen once each time round.
- Counting notes into beads, which the picture and the sound both do, loses none and adds none.
- Unfolding takes back just the latest fold, and on a flat map every note is where it was printed.
- A higher row has a higher pitch.

## What's only tested

- That the chosen notes reach the speaker and the canvas. Tests compare the pixels of a twice-folded
  map with the tones sent to a stand-in speaker, and with the tune folded by separate arithmetic.
- That a bead lights in the frame in which it sounds, and that the camera keeps it in the picture.
- That the instruments' samples have the right pitch, and that the routes on the folded glass pass
  through their notes.
- That the story has its two gusts and ends in one bass chord, on 40 maps, and that the hands can
  finish it after a listener's meddling.
- The buttons, the keys, dragging, the address and the layout on small screens.

The last step into Web Audio, with its allowance for slow headphones, is run by the tests, but no
test checks what comes out of it.

## The code

In site/src, rules/ has the folds, the tune, the story and its clock, and knows nothing of the
browser. glass/ cuts and folds the landscape, picture/ draws it, and sound/ synthesizes and plays.
The files beside those folders are the page's state and views.

The page uses Stet's look, icons, dialog, tooltips and shortcuts.
