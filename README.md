# Road Map in a Gale

A self-playing piece. The tune is a road on a stained-glass map, and two hands try to put the map
away in a gale. A sideways fold lays the tune backwards over itself, and a downward one turns it
over into the bass. Gusts rip it open again, and blow in a river and a railway. After about two
minutes it's one fat chord, a corner lifts, it all springs flat, and the next map blows in. The page
synthesizes every sound itself.

    stet run --watch      # serves the page, and prints its address
    stet test --scripts   # needs Node 22.15 or later, and Chromium
    stet prove

It's written in Stet, whose pages are experimental. It has been tried only in Chromium.

## Using it

Press **Play**. Every bead is a note: left to right is time, and higher up is higher in pitch. The
inset shows the same notes on the flat map, so you can see where each one came from.

To fold it yourself, drag one part of the map onto another, or use the buttons or the arrow keys.
A digit before an arrow folds that many panels over, if the map and the table have room. It waits a
second and a half for its arrow, and a later arrow folds the map in half. The hands then wait until
you turn **Self-playing** back on. **Legend** lists the other keys. The letter keys need a Latin
keyboard layout. A map's number is the seed of its tune and its landscape, and the address keeps it,
as in `?map=314`.

Turn on **Draw** to make the road your own. A click puts a column's note there or removes it, and a
drag puts one in every column that it crosses. The arrow keys move a cursor, B clicks there, and Z
undoes. After the finale, a map with a drawn road blows in again. Next map leaves the drawing
behind, and from that press on, the browser's Back returns to it. A map that blows in has the road
that you last left it with. The page remembers that only until it's reloaded or closed, so to keep a
drawing for longer, keep its link.

**River** (R) and **Railway** (T) each lay their voice on the map, or take it off. Like a fold, they
turn Self-playing off and start the music, but they leave Draw on, and Undo doesn't take them back.

The address is a link to the map as it lies. After `map` it has, in this order:

| Part | Holds | When |
|-|-|-|
| `road` | 64 letters: a to t for rows 0 to 19, and x for a rest | it differs from the composed road |
| `voices` | 2 with the river, 3 with the railway too, or `railway` with no river | Self-playing is off |
| `folds` | each fold's way (l, r, u or d) and crease, as in `l32d10` | Self-playing is off |

A link opens waiting for Play, with Self-playing off just if it has `voices` or `folds`. If a part
is malformed, or the page couldn't have made those folds, it says so and opens the plain map.

## The rules

1. What you hear is exactly what the folded map shows, and each note lights as it sounds, even while
   you draw or switch under the playhead. A column's notes start together, the first time too.
2. Folding never loses a note. No fold, gust or finale loses or changes one that you drew.
3. Opening the map flat restores the original tune, with your road if you drew one.
4. With Self-playing off and the map at rest, its address opens to exactly the same notes, voices
   and folds.
5. A switch changes only its own voice. The folds, the road and the other voice stay as they were.
6. Switching a voice off and on again brings back just the notes that it had, and no voice is ever
   on the map twice.
7. While you stay on a map, each gust brings one missing voice, if there is one, and never more.
8. Until the page is reloaded or closed, no run of Next map, Back and Forward loses your latest
   drawing on any map.

The brief leaves some cases open, and this is how they go.

- A note in the air has no time or pitch, so the band stops while a flap moves, and any note that's
  still ringing is damped, though its echo dies by itself. The piece also waits while its tab is
  hidden or its frames stall. A note that was already on its way sounds, and its light fades unseen.
- Each sound is synthesized just before it's first needed, a few in each frame, and the piece waits
  until a whole column is ready. So a tall map's first chord comes after about a third of a second,
  or up to two seconds on a slow phone, and the picture moves meanwhile.
- If the browser hasn't started the sound after a second and a half, or stops it, as for a phone
  call, the piece goes on in silence. Notes that were held up for over half a second are damped when
  the sound comes back.
- The wind, the trombone and the noises of folding are effects, and have no beads.
- Notes of one voice that land on one spot are one larger bead and one louder tone. It's played
  louder than any bead of fewer notes on the map as it lies. Folding turns the whole band down, so
  that thick chords don't clip. Beads of different voices on one spot are set one inside another.
- Once the map is a single column, an organ holds all of its notes.
- A river or a railway stays until it's switched off or a map blows in. When the map opens flat, it
  accompanies the original road.
- A switch takes effect as soon as that could be heard, or once the map has come to rest, and the
  loop goes on. Until then it shows what was asked for, and pressing it again takes that back. It
  isn't one of the four presses that may wait, and is never ignored for want of room.
- A voice that's switched off is damped, and the others ring on. One that's switched on during the
  chord joins it partway through, and dies away with it. Notes that are already ringing keep their
  loudness, so the band is only balanced anew as they're next struck.
- Next map forgets a switch that's still waiting. One that's pressed after it is for the new map.
- A gust blows in a voice that's missing, the river first, once the slapped map has been played.
  If a press cuts that short, the voice comes as the next loop ends, or as the map comes to rest if
  it's late by then. It holds up no press, and only leaving the map cancels it.
- If a switch is pressed while that voice is on its way, the gust brings whichever is missing then,
  if any. A gust that began with both voices on the map brings none. A switch that was pressed
  before Gust counts, even if it was still waiting.
- A switch doesn't stop what has begun. So once a corner is lifting, the map still springs flat,
  though it doesn't blow away.
- A gust that you ask for rips up to three creases. If none of them has room to be reversed, it
  slaps the map in half.
- Up to four presses wait their turn. More are ignored, except that Open flat never is. A button and
  its key are off if they could do nothing to the map as it will lie by then.
- Draw starts the music, as a fold does. Turning it off leaves Self-playing off. Clear road, Restore
  road and Undo are there only while it's on.
- Until the map is flat, the pointer neither draws nor folds. What the keys and buttons draw
  meanwhile waits for the flat map, and is never dropped.
- A change to the road is shown as soon as it could be heard, which is later through slow
  headphones. A note that's erased as it rings is damped, and the others ring on.
- A press that stays in its cell, or moves under 6 pixels, is a click. A drag draws once it touches
  the map, and keeps to the top or bottom row if it strays past them. A second finger or an
  interruption ends it, and what it drew stays.
- The glass and the towns stay as they were laid out for the composed road. A road that's drawn just
  as it was composed counts as no drawing.
- A part of a link is malformed unless it's written as the page writes it, so `voices=1`, `folds=`
  and `folds=l032` are. A link that names no map gets one at random, and its other parts apply.
- The address follows a drag as it ends, since browsers ration changes of address.
- Back and Forward open their address as a link: waiting for Play, with Draw off. If that's older
  than the map's latest drawing, it still opens as it says, but it's the latest that blows in.
  Leaving such a map puts the latest drawing in the history too, before the older one.
- After a Back that stops a drawing from blowing away, Forward gives that drawing again, as it was
  when Next map was pressed.
- Changes of address are rationed. So after some fifty in ten seconds, as when B is held down, the
  address may lag by half a second, and so may the place in the history that Next map makes.

## What's proved

These hold for any map, any folds and anything that a listener asks for, in calls that return. The
claims are in site/src/rules, site/src/sound and site/src/app.stet.

They cover the piece's own record of the map, and the notes that it asks the speaker to play. What
lies on either side of that is only tested: that a button, a key or a drag does what it says, the
clock, all that's drawn or lit, loudness, and the sound that comes out.

**What you hear**

A tick is the time that the playhead takes to cross one column.

- The notes chosen for a tick are all those in the playhead's column, and no others. A loop skips no
  column, and each note is chosen once each time round. None is chosen while the map moves, and the
  chord of a single column has them all.
- Unless a press is waiting its turn, a loop, a fold or a chord lasts just as many ticks as were
  planned. That a loop is planned to go round a whole number of times is only tested.
- Counting notes into beads, which the picture and the sound both do, loses none and adds none.
- When a tick is played, the speaker gets each of its beads once, and no other note. Each has that
  tick's time, its row's pitch and its voice's instrument, or the organ in the chord. A higher row
  has a higher pitch.
- Playing a tick damps the ringing notes just if the map starts to move on it.
- Drawing or switching stops and starts notes of the changed voice alone. That it picks the right
  ones is only tested.
- The speaker is asked for a note only by a tick, a drawing or a switch.

**Folding**

- A fold mirrors its flap across the crease, in time or in pitch but not both, and makes the map
  smaller that way.
- Every fold that the hands, a gust or a listener begins crosses the map, and lands on the table.
- A map gains a fold just as that flap lands, and loses one just as it starts to open.
- However the map is folded, every note lies on it.
- The map holds the road and each voice that has joined, note for note as they were drawn or
  composed for its number, and nothing else. Left to itself, its notes change only as a voice joins,
  or as a map blows in, flat and with just its road.

**Opening flat**

- Unfolding takes back just the latest fold.
- A request to open flat is always taken, and stays waiting or under way until the map is flat. Once
  the finale has begun to spring the map open, that too goes on until it's flat.
- A flat map's loop has the drawn or composed notes of its voices and no others, each in its own
  column and row.

That the opening ever finishes, and that a loop then plays, is only tested.

**Drawing**

- A click puts or removes its column's note. Each move of a drag leaves a note in every column that
  it crosses. Neither changes another column.
- Each click, drag, Clear and Restore is one step, and Undo gives back the road from before the
  latest. The cursor stays on the map.
- The river, the railway, the key and the tempo are always as composed.
- No fold, gust or finale changes a drawn road. Once its map is set to come back after the finale,
  only Next map changes that. A map that blows away with no drawing is followed by the next.
- Each map's latest drawing is remembered. No tick, no jump to a link and no drawing on another map
  changes it, and when its map follows another, it blows in with that road.

These are only tested: which rows a drag picks, that its moves join up, that the drawing reaches the
map, that drawing a road or opening its link sets the map to come back, and that a link's road is
remembered.

**Switches**

- Switching a voice on lays it as it was composed, and switching it off leaves none of its notes.
  The folds, the road, the other voice and the place in the loop stay as they were.
- Switching a voice off and on again brings back just the notes that it had. The river and the
  railway are each on the map once, or not at all.
- A switch is held back while the map moves or Next map is waiting. Otherwise it waits only for the
  clock.

These are only tested: the one-second limit, and that a switch leaves Draw and Undo alone.

**Gusts**

- A gust never brings a voice that's on the map, or the railway while the river is missing.
- A voice blows in only if one was on its way. No fold, gust, switch or drawing cancels one that is.
  It's given up only as the map is left, or with both voices on the map.

These are only tested: that each gust sets just one voice on its way, which switches it goes by, and
when the voice arrives.

**Links**

- A link that's made from the map as it lies opens to the same notes in each voice, and the same
  folds. The address is that link only while Self-playing is off.
- A link opens with Self-playing off just if it has voices or folds.
- Its `road`, `voices` and `folds` are read back as they were written.
- A `road` is well formed just if it's 64 of the right letters. `folds` is well formed just if each
  fold fits the map that those before it leave, by the same rule as the page's own folds.

These are only tested: that `voices` and the letters in `folds` mean what the table above says, that
one bad part gives the plain map, that the browser's address has the link and keeps up, and Back.

## What's checked as it runs

A gust has to find some fold to slap shut, a composed note has to be on the table, and a sound has
to be synthesized before it's played. The page would panic otherwise. Tests compose all 9,999 maps,
and try the slap after every run of folds along one axis.

## What's only tested

- **The story.** Under generated meddling, each tick sounds what a plain paper model shows. Only a
  request cuts a loop short, the chord comes on just a single column, and Open flat soon has the
  original tune playing. The story has its two gusts and ends in one bass chord, on 40 maps, and the
  hands can finish it after any meddling that was tried. A slap reverses a crease that was ripped,
  or halves the map.
- **The picture against the sound.** The beads in the canvas's pixels, the tones sent to a stand-in
  speaker and the paper model agree on four folded maps, three of which have all three voices, and
  on a chord. On two of those, a bead lights in the frame in which it sounds. A bead of twice the
  notes is larger, and a flap keeps its beads. These tests turn the wind's ripples off.
- **The lights.** Through a whole story and under meddling, on three sizes of screen, the lit beads
  are just those that ring, and the camera keeps them in the picture. However long the frames stop
  for, the inset then lights just the notes that were lately heard.
- **The samples.** The instruments have the right pitches and can be told apart. On six maps, a bead
  of more notes has the higher gain.
- **What comes out of Web Audio.** site/test/web_audio.mjs records the built page through an offline
  context, on map 1. Each note of the road is heard at its pitch within 30 ms of lighting on the
  inset, even through slow headphones, or after the tab was hidden. A chord is damped as it's
  unfolded, a bead of two notes is louder, and a chord of all three voices doesn't clip.
  site/test/interruptions.mjs stops the audio's clock, and hears no old note afterward. No test
  uses a real sound card.
- **A slow phone.** site/test/slow_phone.mjs charges for each sound that's synthesized. Under
  generated presses, every sound starts within 30 ms of its time, and notes light in the next frame.
  site/test/first_chord.mjs does so for a chord of 27 beads. Neither charges for painting.
- **Drawing under the playhead.** With generated changes, frames and latencies, the notes that ring
  are just the lit ones, and are all on the map that's shown. site/test/drawn_road.mjs hears an
  erased note stop and a moved one sound at its new pitch, and a chord of 104 notes doesn't clip.
- **Switching under the playhead.** The same generated test has switches, and another checks that
  the organ holds just the notes that are shown. site/test/switches.mjs hears the railway join a
  chord and leave it as the road rings on, and switching a chord of 104 notes doesn't clip.
- **A drawn road's story.** site/test/drawn_story.mjs watches the built page tell it with three
  notes and with none, and then goes to the next map and Back.
- **The history.** Generated runs of Next map, Back and Forward lose no drawing, and one Back
  returns to a drawing at three moments after each of six ways of leaving it.
- That a church is clear of its label, and that the low pitch names have a dark ground.
- That the routes on the folded glass pass through their notes.
- The buttons, the keys, dragging and the address. Hasty presses leave the same buttons on offer as
  patient ones do.
- The layout. The whole page is in view on a phone as small as 320 by 568 upright, or 560 by 280 on
  its side. Where the rows are too close for all their names, every other one is named.

## The code

In site/src, rules/ has the folds, the tune, the story and its clock, drawing and links, and knows
nothing of the browser. glass/ cuts and folds the landscape, picture/ draws it, and sound/
synthesizes and plays. The files beside those folders are the page's state and views.

The page uses Stet's look, icons, dialog, tooltips and shortcuts.
