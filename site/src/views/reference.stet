// Reminders that stay beside the board.
import ../crowd { Pose, Role }
import ../plazas { Landmark }
import ./mark { Mark }

pub view Legend() {
  <aside class="reference">
    <h3>"Marks"</h3>
    <ul>
      <li><span class="mark footing"></span>"Puts a shot one move away."</li>
      <li><Mark merit={:pose}/>"Lines up a shot. It counts if it survives their next move."</li>
      <li><Mark merit={:block}/>"Spoils their shot."</li>
      <li><Mark merit={:double}/>"A pose that doubles as a block."</li>
      <li>
        <Mark merit={:block} is_photobomb={true}/>"Spoils their shot by using up your photobomb."
      </li>
      <li><Mark merit={:double} is_photobomb={true}/>"A photobomb that lines up a shot too."</li>
    </ul>
  </aside>
}

fn hands_of(role: Role) -> Text {
  Pose.all.filter(pose => pose.role == role).map(pose => "{pose.hand}").join(" or ")
}

pub view Heights() {
  <aside class="reference heights">
    <h3>"Heights"</h3>
    <ul>
      for landmark in Landmark.all { <li>"{landmark.title} "<b>"{landmark.height}"</b></li> }
    </ul>
    <p>
      "A child's hand is at "
      <b>{hands_of(:child)}</b>
      ", and an adult's at "
      <b>{hands_of(:adult)}</b>"."
    </p>
  </aside>
}
