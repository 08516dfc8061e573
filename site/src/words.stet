// What the page says about a game.
import ./album { photos_to_win }
import ./crowd { Person, Side, everyone }
import ./framing { Framing }
import ./game { Game, Move }
import ./ideas { Idea, Remedy, remedy_in }
import ./plazas { Landmark, site_of }
import ./shots { Scene }

pub fn describe_scene(scene: Scene) -> Text {
  sights = Landmark.all.map(it => "{it.title} {site_of(scene.plaza, it).name()}")
  tourists = everyone.map(it => "{it.name()} {scene.crowd.stone_of(it).name()}")
  "{scene.plaza.title}. {sights.join(", ")}. {tourists.join(", ")}."
}

pub fn name_move(side: Side, move: Move) -> Text {
  match move {
    :walk(trip) | :photobomb(trip) => "{Person(side, trip.role).name()} to {trip.to.name()}"
    :wait => "Wait a turn"
  }
}

// The landmarks that a move is about.
pub fn summarize(idea: Idea) -> Text {
  block = if idea.move is :photobomb(_) { "photobomb" } else { "block" }
  own = idea.lines_up else return if idea.merit() == :block { block } else { "" }
  if idea.merit() == :double { "{own.landmark.title}, and a {block}" } else { own.landmark.title }
}

pub fn headline(game: Game, last_move: Move? = none) -> Text {
  if game.winner() is some(winner) { return "The {winner.title} get the album!" }
  if game.new_photo() is some(photo) {
    return "Click! The {game.turn.title} got the {photo.shot.landmark.title}, and move next."
  }

  if last_move is some(:photobomb(dash)) {
    dasher = Person(game.turn.rival(), dash.role)
    return "Photobomb! {dasher.name()} dashed to {dash.to.name()}. {game.turn.title} to move."
  }

  "{game.turn.title} to move."
}

// What's said of a shot that's ready, to the side that has to answer it.
table advice_on(remedy: Remedy) -> Str {
  :ordinary_move => "Step into the shot!"
  :photobomb     => "Only your photobomb stops them."
  :nothing       => "No move stops them."
}

// What's said of a pose, to the side that's thinking of making it.
table outlook_on(remedy: Remedy) -> Str? {
  :ordinary_move => none
  :photobomb     => "Only their photobomb stops you."
  :nothing       => "No move stops you."
}

// The shot that the rival has ready, and what can be done about it.
fn warning(game: Game) -> Text? {
  rival = game.turn.rival()
  subject = (try game.ready_shot(rival)).landmark.title
  stakes = if game.tour(rival).album.photos.size == photos_to_win - 1 { " for the win" } else { "" }
  "The {rival.title} have the {subject} lined up{stakes}. {advice_on(remedy_in(game))}"
}

// What a player should know before choosing among these moves.
pub fn advice(game: Game, choices: [Idea], picked: Person?) -> Text {
  if choices.any(idea => idea.move == :wait) {
    hemmed_in = "Nobody has room to walk, so you have to wait."
    return if warning(game) is some(threat) { "{threat} {hemmed_in}" } else { hemmed_in }
  }

  if warning(game) is some(threat) { return threat }
  if picked is some(person) {
    can_walk = choices.any(idea => idea.move is :walk(walk) and walk.role == person.role)
    return if can_walk {
      "Choose a stone for {person.name()}."
    } else {
      "{person.name()} has no room to walk."
    }
  }

  if game.tour(game.turn).resting is some(role) {
    return "{Person(game.turn, role).name()} just moved and holds still, so pick one of the others."
  }

  "Pick someone, and line up camera, hand and landmark."
}

// What a move would do, where `next` is the game after it.
pub fn forecast(idea: Idea, next: Game) -> Text {
  var effects = List<Text>()
  if idea.lines_up is some(shot) { effects.push("lines up the {shot.landmark.title}") }
  if idea.lines_up is none and idea.prepares is some(shot) {
    effects.push("puts the {shot.landmark.title} one move away")
  }

  if idea.spoils is some(shot) { effects.push("spoils their {shot.landmark.title}") }
  if idea.spoils is none and idea.heads_off is some(shot) {
    effects.push("heads off a shot of the {shot.landmark.title}")
  }

  if next.new_photo() is some(photo) {
    effects.push(
      "lets them {if next.is_over() { "win with" } else { "take" }} the {photo.shot.landmark.title}"
    )
  }

  outcome = if effects.is_empty() { "lines nothing up yet" } else { effects.join(" and ") }
  var sentences: List<Text> = ["{name_move(next.turn.rival(), idea.move)} {outcome}."]
  if idea.move is :photobomb(_) { sentences.push("This uses up your photobomb.") }
  if idea.lines_up is not none and outlook_on(remedy_in(next)) is some(outlook) {
    sentences.push(outlook)
  }

  sentences.join(" ")
}

pub fn describe_framing(aim: Framing, is_preview: Bool) -> Text {
  poser = aim.shot.poser().name()
  subject = aim.shot.landmark.title
  match aim.verdict {
    :taken if is_preview => "They would get this photo of the {subject}."
    :taken => "Click! {poser} and the {subject}."
    :perfect => "{poser} is lined up with the {subject}. Hold it!"
    :spoiled(person) => "{person.name()} is in the way of the {subject}!"
    :hidden(cover) => "The {cover.title} is in the way of the {subject}."
    :too_high => "{poser} is too near, and reaches over the {subject}."
    :too_low => "{poser} is too far, and falls short of the {subject}."
    :off_line => "{poser} isn't in line with the {subject}."
  }
}
