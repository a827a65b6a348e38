import widgets/toasts
import ./bottling
import ./cellar
import ./label
import ./lesson
import ./replay
import ./rules/dance { Dance }
import ./scene/scene { Scene }
import ./sound/conductor
import ./sound/speaker { Speaker, WebSpeaker }
import ./stomping
import ./vat
import ./views/bottles { Hand, OpenGift, Shelf }
import ./views/caption { caption }
import ./views/feet
import ./views/guesses { Guesses }
import ./views/ribbon { Ribbon }

with Speaker = WebSpeaker {}

// No other code can take beats from the band, or sound them again.
claim never uses Dance.advance except [vat.play_until]
claim never uses conductor.sound except [vat.play_until]
claim never uses Speaker.play except [conductor.sound]
claim never uses conductor.sound_hold except [vat.play_until]
claim never uses Speaker.hold except [conductor.sound_hold]
claim never uses Speaker.let_go except [conductor.sound_hold]

// The band hears no stomp that hasn't sounded, and none sounds without the band's hearing it.
// Only a bottle's stomps go another way.
claim never uses Dance.stomp except [vat.hear]
claim never uses vat.hear except [stomping.hear_live, replay.hear_bottle]
claim never uses stomping.hear_live except [stomping.stomp]
claim never uses Speaker.stomp except [stomping.stomp]
claim never uses Speaker.stomp_at except [replay.sound_bottle]

// Only a dance's end and the Keep switch change the cellar. Securing it writes another key.
claim never uses Storage.set except [cellar.shelve, cellar.keep, cellar.let_go, cellar.secure]
claim never uses cellar.queue_for_shelf except [bottling.fill_now]

view Page() {
  <main class="dark" on.keydown={feet.press_key(event)}>
    <div class="stage" id="stage">
      <Scene/>
      <h1>"The Grape Stomping Band"</h1>
      <Hand/>
      if lesson.meter is not none and not label.is_up {
        <p class="notice">"She's showing you. Stomp to take over."</p>
      }
    </div>
    <div class="controls">
      <p class="caption" role="status">
        {caption(vat.dance, replay.can_take_over, label.is_gift_up)}
      </p>
      <Ribbon/>
      <feet.Pads/>
    </div>
    <aside><Guesses/><div><OpenGift/><Shelf/></div></aside>
    <toasts.ToastList/>
  </main>
}
