// The winner's album.
import browser
import icons { Icon }
import widgets/dialog
import ../art/brush { brush_for }
import ../art/postcard { draw_postcard, postcard_height, postcard_width }
import ../crowd { Side }
import ../play
import ../words
import ./tour_panel { Print }

type Cover = unopened | open | closed

var cover = Cover.unopened

pub fn open_album() { @cover = :open }

// The album waits until the last photograph has developed, unless someone opens it first.
task open_at_the_end {
  restart on play.game.is_over()

  @cover = :unopened
  if not play.game.is_over() { return }
  await sleep(2s)
  if @cover == :unopened { open_album() }
}

fn save_postcard(winner: Side) {
  canvas = document.create_element("canvas")
  canvas.width = postcard_width * 2.0
  canvas.height = postcard_height * 2.0
  draw_postcard(brush_for(canvas, postcard_width) else return, winner, play.game.tour(winner).album)

  // A page test waits for an OffscreenCanvas to be encoded, but not for an ordinary one.
  sheet = OffscreenCanvas(canvas.width, canvas.height)
  (sheet.get_context("2d") else return).draw_image(canvas, 0, 0)
  picture = await sheet.convert_to_blob(type: "image/png")
  Files.download(File([picture], "holding-up-the-tower.png"))
}

pub view Finale(on.again) {
  winner = play.game.winner() else return

  if @cover != :open { return }
  <dialog.Dialog class="roomy" aria-label="The album" on.close={@cover = :closed}>
    <h2>{words.headline(play.game)}</h2>
    <p>"{play.outing.plaza.title}, in {play.outing.moves.size / 2} moves."</p>
    <div class="prints">
      for photo in play.game.tour(winner).album.photos key photo.shot.landmark {
        <Print photo={photo} caption={photo.shot.landmark.caption}/>
      }
    </div>
    <footer>
      <button class="ghost" on.click={@cover = :closed}>"Close"</button>
      <button on.click={await save_postcard(winner)}>
        <Icon name={icons.download}/>"Save postcard"
      </button>
      <button
        class="primary"
        autofocus
        on.click={
          on.again()
          @cover = :closed
        }
      >
        "Play again"
      </button>
    </footer>
  </dialog.Dialog>
}
