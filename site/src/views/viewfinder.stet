// A live view through one group's camera, which follows the move that's being tried.
import ../art/brush { Brush }
import ../art/lens { frame_size, lens_between, lens_for }
import ../crowd { Side }
import ../framing { Framing, distances, framing_for }
import ../play
import ../words
import ./easel { Easel, glide }

pub view Viewfinder(side: Side) {
  live aim = framing_for(play.preview, side)
  live is_clear = @aim.verdict is :perfect | :taken
  live view_through =
    glide(lens_for(@aim), (from, to, progress) => lens_between(from, to, progress))

  fn paint(brush: Brush) {
    @view_through.shown.draw(brush)
    @view_through.shown.draw_reticle(
      brush,
      if @is_clear { "#ffd23c" } else { "rgb(255 255 255 / 0.8)" },
    )
  }

  <figure
    class="viewfinder"
    class.clear={@is_clear}
    class.spoiled={@aim.is_lined_up() and not @is_clear}
  >
    <div class="screen">
      <Easel
        subject={(@view_through.shown, @is_clear)}
        width={frame_size}
        height={frame_size}
        label="{@aim.shot.photographer().name()}'s viewfinder"
        on.paint={paint(value)}
      />
      <span class="mode">
        if play.tried_idea is none { "Live" } else { "Preview" }
      </span>
      if play.game.turn == side and play.game.new_photo() is not none { <div class="flash"></div> }
    </div>
    <figcaption>
      <p>{words.describe_framing(@aim, play.tried_idea is not none)}</p>
      <Ratios aim={@aim}/>
    </figcaption>
  </figure>
}

// The two fractions that have to be equal.
view Ratios(aim: Framing) {
  <div class="ratios">
    <div><small>"Height"</small>" "<b>"{aim.shot.pose.hand}/{aim.shot.landmark.height}"</b></div>
    <div>
      if aim.is_lined_up() { "=" } else { "≠" }
    </div>
    <div>
      <small>"Distance"</small>" "
      <b>
        if distances(aim.scene, aim.shot) is some((near, far)) { "{near}/{far}" } else { "–" }
      </b>
    </div>
  </div>
}
