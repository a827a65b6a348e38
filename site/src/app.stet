import ./lesson
import ./scene/scene { Scene }
import ./sound/speaker { Speaker, WebSpeaker }
import ./vat
import ./views/bottles { Label, Shelf }
import ./views/caption { caption }
import ./views/feet
import ./views/guesses { Guesses }
import ./views/ribbon { Ribbon }

with Speaker = WebSpeaker {}

view Page() {
  <main class="dark" on.keydown={feet.press_key(event)}>
    <div class="stage" id="stage">
      <Scene/>
      <h1>"The Grape Stomping Band"</h1>
      <Label/>
      if lesson.meter is not none {
        <p class="notice">"She's showing you. Stomp to take over."</p>
      }
    </div>
    <div class="controls">
      <p class="caption" role="status">{caption(vat.dance)}</p>
      <Ribbon/>
      <feet.Pads/>
    </div>
    <aside><Guesses/><Shelf/></aside>
  </main>
}
