// How hard the wind is blowing, from 0 to 1. Its howl and its ripples both follow this.
import ./acts { Act }
import ./player { Player }

pub fn strength(player: Player) -> F64 {
  bluster = 0.75 + 0.15 * (player.now * 0.7).sin() + 0.1 * (player.now * 1.9).sin()
  force_during(player.current.show.act) * bluster
}

// It drops away for the last chord, which is the hands' one moment of hope.
fn force_during(act: Act) -> F64 {
  match act {
    :chord => 0.03
    :play(_) | :join(_) => 0.17
    :fold(_, :neat | :crammed) | :unfold(_, :by_hand) | :lift_corner => 0.3
    :fold(_, :botched) => 0.6
    :fold(_, :slapped) | :unfold(_, _) | :blow_away | :blow_in => 1.0
  }
}

test "a gust is several times as strong as the breeze before it" {
  var player = Player(1)
  breeze = strength(player)
  player.ask(:gust)
  while player.current.show.act is :play(_) {
    _ = player.take_cue(0.0, 0.1)
    player.pass_time(0.1)
  }

  expect 0.0 < breeze and 3.0 * breeze < strength(player) <= 1.0
}
