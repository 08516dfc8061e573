// One group's camera, photographs and photobomb, and Dawdling's gelato.
import icons { Icon }
import ../album { photos_to_win }
import ../art/lens { frame_size, lens_for }
import ../crowd { Side }
import ../framing { Framing }
import ../play
import ../shots { Photo }
import ./easel { Easel }
import ./viewfinder { Viewfinder }

pub view TourPanel(side: Side, children: view()) {
  photos = play.game.tour(side).album.photos
  has_photobomb = play.game.tour(side).has_photobomb

  <section class="tour {side.name}" class.current={play.game.turn == side} aria-label={side.title}>
    <header>
      <h2>{side.title}</h2>
      if play.outing.rival is :computer(skill) {
        <small>
          if side == :red { "you" } else { {skill.name} }
        </small>
      }
      <b class="score">"{photos.size} of {photos_to_win}"</b>
    </header>
    <p class="reserve" class.used={not has_photobomb}>
      <Icon name={if has_photobomb { icons.zap } else { icons.zap_off }}/>
      if has_photobomb { "Photobomb in hand" } else { "Photobomb used" }
    </p>
    <div class="camera">
      if side == :blue and play.is_eating_gelato {
        <p class="gelato"><Icon name={icons.ice_cream_cone}/>"Eating gelato"</p>
      }
      <Viewfinder side={side} key={play.outing.plaza}/>
    </div>
    <div class="prints">
      for index in 0..photos_to_win {
        if photos.get(index) is some(photo) {
          <Print photo={photo} caption={photo.shot.landmark.title}/>
        } else {
          <div class="no-print" aria-hidden="true">"{index + 1}"</div>
        }
      }
    </div>
    children()
  </section>
}

pub view Print(photo: Photo, caption: Str) {
  <figure class="print">
    <Easel
      subject={photo}
      width={frame_size}
      height={frame_size}
      label="{photo.shot.poser().name()} with the {photo.shot.landmark.title}"
      on.paint={lens_for(Framing.of_photo(photo)).draw(value)}
    />
    <figcaption>{caption}</figcaption>
  </figure>
}
