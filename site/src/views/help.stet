// The rules, with pictures from the game's own camera.
import widgets/dialog
import ../art/lens { frame_size, lens_for }
import ../crowd { Crowd, Group, arrivals }
import ../framing { Framing }
import ../shots { Scene, Shot }
import ../stones { Stone }
import ./easel { Easel }

// Rosa is six stones from the Tower in each of these.
table Example | otto: Stone | mimi: Stone | caption: Str {
  too_far     | Stone(4, 3) | Stone(8, 6) | "3/6 of the way is too far."
  exact       | Stone(4, 4) | Stone(8, 6) | "2/6 is exactly 4/12."
  spoiled     | Stone(4, 4) | Stone(4, 5) | "Mimi steps in."
}

fn Example.framing(self) -> Framing {
  crowd = Crowd {
    red: Group { photographer: Stone(4, 6), child: Stone(0, 6), adult: @otto },
    blue: Group { ..arrivals.blue, child: @mimi },
  }

  Framing(Scene { plaza: :noon, crowd }, Shot { side: :red, landmark: :tower, pose: :adult_low })
}

pub view Help(children: view(), on.close) {
  <dialog.Dialog class="roomy" aria-label="The rules" on.close={on.close()}>
    <h2 tabindex="-1" autofocus>"How to hold up a tower"</h2>
    <p>
      "The Tower is 12 high and Otto's hand is at 4, so he has to stand exactly 4/12 of the way from the camera."
    </p>
    <div class="prints">
      for example in Example.all {
        <figure class="print">
          <Easel
            subject={example}
            width={frame_size}
            height={frame_size}
            label="Otto and the Tower"
            on.paint={lens_for(example.framing()).draw(value)}
          />
          <figcaption>{example.caption}</figcaption>
        </figure>
      }
    </div>
    <ol>
      <li>
        <b>"Move one person"</b>
        " one or two stones, straight or diagonally, through nothing. They hold still for your next turn."
      </li>
      <li>
        <b>"Line up camera, hand and landmark,"</b>
        " at any angle. Posers pick the hand height that fits."
      </li>
      <li>
        <b>"Survive one move."</b>
        " If anyone else, or another landmark, is on a stone under the line, the shot is spoiled. If not, click!"
      </li>
      <li>
        <b>"Photobomb once in a game."</b>
        " In place of a walk, dash up to four steps, straight or diagonally, turning as you like but through nothing, and then hold still. Your rivals must have a shot lined up, and none once you've dashed. A move that could be walked is a walk, and costs nothing."
      </li>
      <li><b>"Three different landmarks"</b>" get the album."</li>
    </ol>
    <p>
      <b>"Dawdling"</b>
      " starts with a gelato, and lets you take your shot while it has one, unless that would win the game. Any photograph of yours finishes the gelato, and Dawdling gets another whenever it spoils your shot."
    </p>
    children()
    <footer><button class="primary" on.click={on.close()}>"Got it"</button></footer>
  </dialog.Dialog>
}
