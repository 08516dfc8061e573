import random
import ./crowd { Side }
import ./helpers { move_of, played, scene_of }
import ./ideas { ideas_in }
import ./openings { costly_win, last_chance }
import ./plazas { Plaza }

fn winner_of(plaza: Plaza, red: Skill, blue: Skill, seed: Int) -> Side? {
  most_turns = 200
  var game = Game(plaza)
  for turn in 0..most_turns {
    skill = if game.turn == :red { red } else { blue }
    move = choose_move(game, skill, seed * most_turns + turn) else break
    game = game.try_move(move) else panic("its move isn't legal")
  }

  game.winner()
}

test "every skill spoils a winning photograph" {
  // From e4, the Red Hats take the Tower and the Fountain, and then line Otto up with the Statue.
  start = Game.from_scene(scene_of("e4 g4 e5", blue: "a1 h1 i1"))
  game = played(start, "Pip g3, Hugo b2, Otto c5, Mimi h2, Pip g4, Vera i2, Otto c4")
  expect game.tour(:red).album.photos.size == 2
  move = choose_move(game, each(Skill.all), each(0..5))
  expect move == move_of("Hugo b4") or move == move_of("Hugo d4")
}

test "games between equals come to an end" {
  expect winner_of(each(Plaza.all), :dawdling, :dawdling, each(0..5)) is not none
}

test "the higher skill usually wins, even going second" {
  (weaker, stronger) = each((Skill.dawdling, Skill.keen), (Skill.keen, Skill.ruthless))
  expect Plaza.all.count(plaza => winner_of(plaza, weaker, stronger, 1) == :blue) >= 2
}

test "every skill photobombs a winning photograph that no walk spoils" {
  game = played(Game(:night), last_chance)
  expect choose_move(game, each(Skill.all), each(0..5)) == move_of("Mimi a4!")
}

test "no skill spends its photobomb on what a walk could do" {
  game = played(Game(:noon), "Rosa c2, Vera g3")
  expect choose_move(game, each(Skill.all), each(0..20)) is some(:walk(_))
}

test "Keen and Ruthless play a sure win every time, even one that gives away a photograph" {
  game = played(Game(:night), costly_win)
  expect choose_move(game, each(Skill.keen, Skill.ruthless), each(0..20)) == move_of("Vera h5")

  next = played(game, "Vera h5")
  expect next.new_photo()?.shot.landmark == :dome
  for reply in next.moves() {
    end = next.after(reply)
    expect end.winner() == :blue and end.new_photo()?.shot.landmark == :statue
  }
}

// The poses and doubles after which every reply loses the game, found by playing each reply.
fn winning_poses(game: Game) -> List<Move> {
  poses = ideas_in(game).filter(idea => idea.merit() is :pose | :double).map(idea => idea.move)
  poses.filter(move => {
    next = game.after(move)
    next.moves().all(reply => next.after(reply).winner() == game.turn)
  })
}

test "in drawn games, Keen and Ruthless never put off a win" {
  set_time_limit(120s)
  var dice = random.new(1), game = Game(:noon), wins_met = 0
  while wins_met < 40 {
    if game.is_over() { game = Game(Plaza.all[dice.below(3)]) }
    wins = winning_poses(game)
    if not wins.is_empty() {
      wins_met += 1
      for skill in [Skill.keen, Skill.ruthless] {
        expect choose_move(game, skill, dice.below(1000)) is some(move) and wins.has(move)
      }
    }

    // The best ideas come first, and picking among those makes for a game with many shots.
    ideas = ideas_in(game)
    game = game.after(ideas[dice.below(min(ideas.size, 6))].move)
  }
}
