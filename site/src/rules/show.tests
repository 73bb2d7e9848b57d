import ./folding { Fold, Span }

// The show as it is at the start of each act, until its first map has blown away.
fn story(take show: Show) -> List<Show> {
  var scenes = List<Show>()
  for _ in 0..3000 {
    if show.tick == 0 { scenes.push(show) }
    if show.act == :blow_away { return scenes }
    show.advance()
  }

  panic("the story never ends")
}

fn run(edit show: Show, ticks: Int) {
  for _ in 0..ticks { show.advance() }
}

// What sounds in one whole loop from now.
fn one_loop(take show: Show) -> List<Note> {
  var heard = List<Note>()
  for _ in 0..show.sheet.outline().columns.size() {
    heard.append(show.sounding())
    show.advance()
  }

  heard
}

test "first you hear the road alone, from left to right" (number: MapNumber) {
  expect one_loop(Show(number)) == compose(number).part(:road)
}

test "every loop of the story sounds each note on the map once" {
  for scene in story(Show(each(1..=12))) {
    if scene.act is not :play(_) | :chord { continue }
    heard = one_loop(scene)
    expect heard.size == scene.sheet.notes.size and scene.sheet.notes.all(note => heard.has(note))
  }
}

test "two gusts each rip three creases, slap one back reversed, and bring a voice" {
  acts = story(Show(each(1..=40))).map(scene => scene.act)
  var joined = List<Act>()
  for at, act in acts {
    :fold(slap, :slapped) = act else continue
    [:unfold(a, :first_rip), :unfold(b, :second_rip), :unfold(c, :last_rip)] =
      acts[at - 3..at] else panic("a slap came without three rips")
    expect [a, b, c].has(slap.reversed())
    joined.push(acts[at + 2])
  }

  expect joined == [:join(:river), :join(:railway)]
}

test "it ends in one bass chord of every note, a lifted corner and the original tune" {
  number = each(1..=40)
  scenes = story(Show(number))
  at = scenes.find_where(scene => scene.act == :chord) else panic("there was no chord")
  expect scenes[at].sounding() == compose(number).notes
  expect scenes[at].sheet.outline().rows == Span { from: 0, to: 5 }
  expect scenes[at + 1].act == :lift_corner

  reprise = scenes[scenes.size - 2]
  expect reprise.sheet.is_flat()
  expect one_loop(reprise).filter(note => note.voice == :road) == compose(number).part(:road)
}

test "the last map is followed by the first, from its start" {
  var show = Show(last_map)
  show.ask(:next_map)
  run(edit show, 10)
  expect show.number == 1 and show.sheet == Show(1).sheet
  expect story(show).map(scene => scene.act) == story(Show(1)).map(scene => scene.act)
}

test "the hands leave alone a map that someone else has folded" {
  var show = Show(1)
  show.ask(:halve(:upright, :low))
  run(edit show, 500)
  expect show.sheet.folds == [Fold { axis: :upright, crease: 10, flap: :low }]
}

test "a map that's claimed during its finale doesn't blow away" {
  var show = Show(1)
  while show.act != :lift_corner { show.advance() }
  show.set_self_playing(false)
  run(edit show, 500)
  expect show.number == 1 and show.sheet.is_flat()
}

test "a fold that no longer fits when its turn comes is dropped" {
  fold = Fold { axis: :sideways, crease: 32, flap: :high }
  var show = Show(1)
  show.ask(:fold(fold))
  show.ask(:fold(fold))
  run(edit show, 40)
  expect show.sheet.folds == [fold]
}

test "Open flat is obeyed even after more presses than the show will queue" {
  var show = Show(1)
  for _ in 0..6 { show.ask(:halve(:sideways, :high)) }
  for _ in 0..6 { show.ask(:open_flat) }
  expect show.requests.size == 5
  run(edit show, 100)
  expect show.sheet == Show(1).sheet
}

test "the hands can finish the story after any meddling" (meddling: List<(Request, u8)>) {
  var show = Show(3)
  for (request, pause) in meddling {
    show.ask(request)
    run(edit show, Int(pause) % 20)
  }

  show.set_self_playing(false)
  run(edit show, 200)
  show.set_self_playing(true)
  last = story(show).first_where(scene => scene.act == :lift_corner) else panic("no finale")
  expect last.sheet.notes == last.tune.notes
  expect last.sheet.outline().rows == Span { from: 0, to: 5 }
  expect last.sheet.outline().columns.size() == 1
}
