# Road Map in a Gale

This web page is a piece of music that plays itself, and that you can meddle with. The tune is a
road on a stained-glass map, and two hands try to put the map away in a gale. A sideways fold lays
the tune backwards over itself, and a downward one turns it over into the bass. Gusts rip it open
again, and blow in a river and a railway. After about two minutes it's one fat chord. Then a corner
lifts, it all springs flat, and the next map blows in. The page synthesizes every sound itself.

It's written in Stet, whose pages are experimental, and it has been tried only in Chromium.

## Hear a first map

Run `stet run --watch` in this folder, which needs Node 22.15 or later. Open
<http://127.0.0.1:8080/?map=314>, and press these keys, a few seconds apart.

| Key | What happens | Below the map | The address ends |
|-|-|-|-|
| P | The road plays from left to right. | 0 folds, 32 beats, 40 notes | `?map=314` |
| Left | Its second half runs backwards over its first. | 1 fold, 16 beats, 40 notes | `?map=314&folds=l32` |
| R | The river joins in, folded with the rest. | 1 fold, 16 beats, 56 notes | `?map=314&voices=2&folds=l32` |
| O | The map opens flat, and the tune is back. | 0 folds, 32 beats, 56 notes | `?map=314&voices=2` |

Now turn **Self-playing** on, and the hands tell the rest of the story.

## The rules that must always hold

1. What you hear is exactly what the folded map shows, and each note lights as it sounds, even while
   you draw or switch under the playhead. A column's notes start together, the first time too.
2. Folding never loses a note. No fold, gust or finale loses or changes one that you drew.
3. Opening the map flat restores the original tune, with your road if you drew one.
4. With Self-playing off and the map at rest, its address opens to exactly the same notes, voices
   and folds.
5. A switch changes only its own voice. The folds, the road and the other voice stay as they were.
6. Switching a voice off and on again brings back just the notes that it had, and no voice is ever
   on the map twice.
7. While you stay on a map, each gust brings one missing voice, if there is one, and never more.
8. Until the page is reloaded or closed, no run of Next map, Back and Forward loses your latest
   drawing on any map.

## Using it

Every bead is a note. Left to right is time, and higher up is higher in pitch. The inset shows the
same notes on the flat map. **Legend** lists all the keys, and those that are letters need a Latin
keyboard layout. The whole page fits a phone as small as 320 by 568 upright, or 560 by 280 on its
side. Where the rows are too close for all their pitch names, every other one is named.

### Folding

Drag one part of the map onto another, or use the buttons or the arrow keys. That starts the music,
and the hands wait until you turn Self-playing back on.

- A digit before an arrow folds that many panels over, if the map and the table have room. It waits
  a second and a half for its arrow, and a later arrow folds the map in half.
- Up to four presses wait their turn. More are ignored, except that Open flat never is. A button and
  its key are off if they could do nothing to the map as it will lie by then.
- A gust that you ask for rips up to three creases, and slaps one back the wrong way. If none of
  them has room to be reversed, it slaps the map in half.

### The river and the railway

**River** (R) and **Railway** (T) each lay their voice on the map, or take it off. Like a fold, they
start the music and turn Self-playing off. A voice stays until it's switched off or a map blows in.

- A switch takes effect as soon as that could be heard, or once the map has come to rest. Until then
  it shows what was asked for, and a second press takes that back. It doesn't count among the four
  presses that may wait. Next map forgets a waiting switch, and a later one is for the new map.
- A switch doesn't stop what has begun. So once a corner is lifting, the map still springs flat,
  though it doesn't blow away.
- A gust's voice blows in once the slapped map has been played. If a press cuts that short, it comes
  as the next loop ends, or as the map comes to rest if it's late by then. It holds up no press, and
  only leaving the map cancels it.
- That voice is whichever is missing as it arrives, the river first. A gust that began with both on
  brings none, and a switch that was pressed before Gust counts, even if it was still waiting.

### Drawing

**Draw** opens the map flat and starts the music. A click puts a column's note there or removes it,
and a drag puts one in every column that it crosses. The arrow keys move a cursor, B clicks there,
and Z undoes. After the finale, a map with a drawn road blows in again.

- Clear road, Restore road and Undo are there only while Draw is on. Turning it off leaves
  Self-playing off. A switch leaves Draw on, and Undo doesn't take a switch back.
- Until the map is flat, the pointer neither draws nor folds. What the keys and buttons draw
  meanwhile waits for the flat map, and is never dropped.
- A press that stays in its cell, or moves under 6 pixels, is a click. A drag draws once it touches
  the map, and keeps to the top or bottom row if it strays past them. A second finger or an
  interruption ends it, and what it drew stays.
- The glass and the towns are those of the composed road. A road that's drawn just as it was
  composed counts as no drawing.

### Links and the history

The address is a link to the map as it lies, and has these parts in this order.

| Part | What it holds | When it's there |
|-|-|-|
| `map` | a number from 1 to 9999, which seeds the tune and the landscape | always |
| `road` | 64 letters: a to t for rows 0 to 19, and x for a rest | the road is drawn |
| `voices` | 2 with the river, 3 with the railway too, or `railway` with no river | Self-playing is off |
| `folds` | each fold's way (l, r, u or d) and crease, as in `l32d10` | Self-playing is off |

- A link opens waiting for Play, with Self-playing off just if it has `voices` or `folds`. One that
  names no map gets one at random, and its other parts apply.
- A link is damaged if the page couldn't have made its folds, or would have spelled a part another
  way, as with `voices=1`, `folds=` and `folds=l032`. The page says so, and opens the plain map.
- A map blows in with its latest drawing, until the page is reloaded or closed. To keep a drawing
  for longer, keep its link.
- Next map leaves a drawing behind, and from that press on, Back returns to it. If Back comes before
  it has blown away, Forward gives that drawing again, as it was when Next map was pressed.
- Back and Forward open their address as a link, with Draw off. If that's older than the map's
  latest drawing, it opens as it says, but the latest is still the one that blows in. Leaving such a
  map puts the latest drawing in the history too, before the older one.
- Browsers ration changes of address, so it follows a drag only as that ends. After some fifty
  changes in ten seconds, as when B is held down, it may lag by half a second, and so may the place
  in the history that Next map makes.

### The sound

- A note in the air has no time or pitch, so the band stops while a flap moves. Ringing notes are
  damped, though their echo dies by itself. The wind, the trombone and the noises of folding are
  effects, and have no beads.
- Notes of one voice that land on one spot are one larger bead, which is played louder than any bead
  of fewer notes. Beads of different voices are set one inside another. Folding turns the whole band
  down, so that thick chords don't clip, and once the map is one column, an organ holds every note.
- A drawing or a switch is shown as soon as it could be heard, which is later through slow
  headphones. The loop goes on, and only the notes that it removes are damped. A voice that's
  switched on during the chord joins it partway through, and dies away with it. Ringing notes keep
  their loudness, so the band is balanced anew only as they're next struck.
- Each sound is synthesized just before it's first needed, and the piece waits until a whole column
  is ready. So a tall map's first chord comes after about a third of a second, or about two seconds
  on a slow phone, and the picture moves meanwhile.
- The piece waits while its tab is hidden or its frames stall. A note that was already on its way
  sounds, and its light fades unseen.
- If the browser hasn't started the sound after a second and a half, or stops it, as for a phone
  call, the piece goes on in silence. Notes that were held up for over half a second are damped when
  the sound comes back.

## What's proved, and what's only tested

`stet prove` checks the claims, and `stet test --scripts` runs the tests, which need Chromium.

What's proved holds for any map, any folds and anything that a listener asks for, in calls that
return. It covers the piece's own record of the map, and the notes that it asks the speaker to play.
Anything that isn't called proved here is only tested. That includes the clock, the layout, and that
each button, key and drag does what it says.

Three things are checked as the page runs, and it would panic if one failed. A gust has to find a
fold to slap shut, a composed note has to be on the table, and a sound has to be synthesized before
it's played. Tests try the slap after every run of folds along one axis, compose all 9,999 maps, and
check that each sound was foreseen.

### What you hear and see

A tick is the time that the playhead takes to cross one column. These are proved:

- The notes chosen for a tick are all those in the playhead's column, and no others. A loop skips no
  column, and each note is chosen once each time round. None is chosen while the map moves, and the
  chord of a single column has them all.
- Unless a press is waiting its turn, a loop, a fold or a chord lasts as many ticks as were planned.
- Counting notes into beads, which the picture and the sound both do, loses none and adds none.
- When a tick is played, the speaker gets each of its beads once, and no other note. Each has that
  tick's time, its row's pitch and its voice's instrument, or the organ in the chord. A higher row
  has a higher pitch. Ringing notes are damped just if the map starts to move on that tick.
- The speaker is asked for a note only by a tick, a drawing or a switch. A drawing or a switch stops
  and starts notes of the changed voice alone.

These are only tested, and never with a real sound card:

- A loop goes round a whole number of times, and a drawing or a switch stops and starts the right
  notes. Under generated meddling and latencies, the lit notes are just those that ring, and the
  camera keeps them in the picture.
- The beads in the canvas's pixels, the notes that are played and a plain paper model agree, on four
  folded maps and a chord. The routes on the glass pass through their notes.
- In recordings of the built page, each note of the road is heard at its pitch within 30 ms of
  lighting, even through slow headphones, or after a hidden tab or an interruption. Sounds start on
  time when they're slow to synthesize, though those tests don't charge for painting.
- The instruments are in tune, a bead of more notes is larger and louder, and a chord of 104 notes
  doesn't clip.

### Folding and opening flat

These are proved:

- A fold mirrors its flap across the crease, in time or in pitch but not both, and makes the map
  smaller that way. However the map is folded, every note lies on it.
- Every fold that the hands, a gust or a listener begins crosses the map, and lands on the table.
- A map gains a fold just as that flap lands, and loses its latest just as that starts to open.
- The map holds the road and each voice that has joined, note for note as they were drawn or
  composed for its number, and nothing else. Left to itself, its notes change only as a voice joins,
  or as a map blows in, flat and with just its road.
- A request to open flat is always taken, and stays waiting or under way until the map is flat. Once
  the finale has begun to spring the map open, that too goes on until it's flat.
- A flat map's loop has the drawn or composed notes of its voices and no others, each in its own
  column and row.

Only tests show that the opening ever finishes, and that a loop then plays. They also show that the
story has its two gusts and ends in one bass chord, on 40 maps, and that the hands can finish it
after generated meddling.

### Switches and gusts

These are proved:

- Switching a voice on lays it as it was composed, and switching it off leaves none of its notes.
  The folds, the road, the other voice and the place in the loop stay as they were.
- Switching a voice off and on again brings back just the notes that it had. The river and the
  railway are each on the map once, or not at all.
- A switch is held back while the map moves or Next map is waiting. Otherwise it waits only for the
  clock.
- A gust never brings a voice that's on the map, or the railway while the river is missing.
- A voice blows in only if one was on its way. No fold, gust, switch or drawing cancels one that is.
  It's given up only as the map is left, or with both voices on the map.

Only tests show that a switch comes within a second on a map at rest, and leaves Draw and Undo
alone. The same goes for each gust's sending just one voice, which switches it goes by, and when
that voice arrives.

### Drawings

These are proved:

- A click puts or removes its column's note. Each move of a drag leaves a note in every column that
  it crosses. Neither changes another column.
- Each click, drag, Clear and Restore is one step, and Undo gives back the road from before the
  latest. The cursor stays on the map.
- The river, the railway, the key and the tempo are always as composed.
- No fold, gust or finale changes a drawn road. Once its map is set to come back after the finale,
  only Next map changes that. A map that blows away with no drawing is followed by the next.
- Each map's latest drawing is remembered. No tick, no jump to a link and no drawing on another map
  changes it, and when its map follows another, it blows in with that road.

Only tests show which rows a drag picks, that its moves join up, and that the drawing reaches the
map. They also show that drawing a road or opening its link sets the map to come back, and that a
link's road is remembered.

### Addresses

These are proved:

- A link that's made from the map as it lies opens to the same notes in each voice, and the same
  folds. It opens with Self-playing off just if it has voices or folds.
- Its `road`, `voices` and `folds` are read back as they were written.
- A `road` is well formed just if it's 64 of the right letters. `folds` is well formed just if each
  fold fits the map that those before it leave, by the same rule as the page's own folds.

Only tests show that `voices` and the letters in `folds` mean what the table above says, that one
bad part gives the plain map, and that the browser's address has the right link and keeps up. The
history is only tested too, by generated runs of Next map, Back and Forward.

## The code

In site/src, rules/ has most of the claims, and knows nothing of the browser. Start at show.stet,
which moves the piece on a tick at a time, and player.stet, which puts those ticks on a clock. The
landscape is cut and folded in glass/ and drawn in picture/, and sound/ synthesizes and plays. The
files beside those folders are the page's state and views, and playback.stet runs each frame.

Each .tests file is named for its module or its topic. The page's tests share listener.tests and
onlooker.tests, and the scripts in site/test record the built page.

The page uses Stet's look, icons, dialog, tooltips and shortcuts.
