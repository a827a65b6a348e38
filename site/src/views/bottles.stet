// The bottles that finished dances have filled.
import browser
import icons { Icon }
import widgets/toasts
import ../cellar
import ../label { InHand }
import ../post
import ../replay
import ../rules/wine { Layer, Wine }
import ./playing { Playing }

pub view Shelf() {
  <section class="shelf">
    <h2>"Your cellar"</h2>
    <div>
      if cellar.wines.is_empty() {
        <p class="hint">"Each dance that you finish is bottled here."</p>
      }
      for place, wine in cellar.wines key place {
        <button
          class="plain"
          aria-label={if wine.is_kept { "{wine.name()}, kept" } else { wine.name() }}
          on.click={
            label.pick_up(InHand { wine, place })
            Window.focus("hand")
          }
        >
          <Bottle wine={wine}/>
          if wine.is_kept { <span class="kept"><Icon name={icons.heart}/></span> }
        </button>
      }
    </div>
    if cellar.is_unsaved {
      <p class="hint">"Not saved. Any changes last only until you leave."</p>
    }
  </section>
}

pub view OpenGift() {
  if post.gift is not none {
    <button
      class="open-gift"
      on.click={
        post.open_gift()
        Window.focus("hand")
      }
    >
      <Icon name={icons.gift}/>
      "Open the gift"
    </button>
  }
}

// This keeps the focus when a control inside it goes away, so Tab leads to whatever took its place.
pub view Hand() {
  <div class="hand" id="hand" tabindex="-1">
    if label.in_hand is some(bottle) { <Label bottle={bottle}/> }
    if label.is_broken { <Breakage/> }
    if replay.uncorked is some(bottle) { <Playing wine={bottle.wine}/> }
  </div>
}

// This isn't a dialog, which would take the keys. A stomp has to sound even while it's up.
view Label(bottle: InHand) {
  live has_music = bottle.wine.tape() is not none

  wine = bottle.wine

  <section class="label light" aria-label="Label">
    <Bottle wine={wine}/>
    <div>
      if bottle.is_gift {
        <span class="gift"><Icon name={icons.gift}/>"A gift"</span>
      }
      <h2>{wine.name()}</h2>
      <p>{wine.recipe()}</p>
      <p>{wine.pace()}</p>
      if not @has_music { <small>"Bottled without its music"</small> }
      if cellar.is_unsaved {
        <small role="alert">"This browser won't save your cellar."</small>
      }
    </div>
    <footer>
      if @has_music { <Uncork bottle={bottle}/> }
      <KeepSwitch bottle={bottle}/>
      if @has_music { <CopyLink wine={wine}/> }
    </footer>
    <Close name="Put the bottle back"/>
  </section>
}

view Breakage() {
  <section class="label broken light">
    <div role="alert">
      <h2>"This bottle broke on the way"</h2>
      <p>"Ask for its link again, or stomp a dance of your own."</p>
    </div>
    <Close name="Sweep it up"/>
  </section>
}

view Close(name: Str) {
  <button class="plain close" aria-label={name} on.click={label.put_away()}>
    <Icon name={icons.x}/>
  </button>
}

view Uncork(bottle: InHand) {
  <button
    class="primary"
    disabled={not replay.can_uncork}
    on.click={
      replay.uncork(bottle)
      Window.focus("stop")
    }
  >
    <Icon name={icons.play}/>
    "Uncork"
  </button>
}

view KeepSwitch(bottle: InHand) {
  fn keep() {
    cellar.keep(bottle.wine, bottle.place) catch _ {
      toasts.show("You can keep nine. Let one go first.")
    }
  }

  <label>
    <input
      type="checkbox"
      role="switch"
      checked={cellar.is_kept(bottle.wine, bottle.place)}
      on.change={if checked { keep() } else { cellar.let_go(bottle.wine, bottle.place) }}
    />
    "Keep"
  </label>
}

view CopyLink(wine: Wine) {
  // The bottle whose link the browser wouldn't copy, and that link.
  var refused: (Wine, Text)? = none

  action copy_link() {
    skip if running

    (sent, address) = (copy wine, post.address_of(wine) else return)
    if await Clipboard.write(address) {
      @refused = none
      toasts.show("Link copied", kind: :success)
    } else {
      @refused = (sent, address)
      Window.focus("address")
    }
  }

  <button on.click={copy_link()}><Icon name={icons.link}/>"Copy link"</button>
  if @refused is some((sent, address)) and sent.is_same(wine) {
    <label class="address">
      "Copy this"
      <input id="address" readonly value={address} on.mount={element.select()}/>
    </label>
  }
}

// The meters settle in layers, with the first at the bottom.
view Bottle(wine: Wine) {
  depth_per_beat = 60.0 / F64(wine.layers.sum(layer => layer.beats()))

  <svg viewBox="0 0 36 116" aria-hidden="true">
    <path
      d="M13 6h10v22q0 6 6 11q6 5 6 13v59q0 4-4 4h-26q-4 0-4-4v-59q0-8 6-13q6-5 6-11z"
      fill="#35603f"
    />
    <rect x="12" width="12" height="20" rx="2" fill="#d63f45"/>
    for i, (layer, filled) in levels(wine.layers) key i {
      <rect
        class="layer meter-{layer.meter.name}"
        x="4"
        y={111.0 - depth_per_beat * F64(filled)}
        width="28"
        height={depth_per_beat * F64(layer.beats())}
      />
    }
    <path d="M9 48v56" stroke="#ffffff70" stroke-width="3" stroke-linecap="round"/>
  </svg>
}

// Each layer, with the number of beats from the bottom of the bottle to its top.
fn levels(layers: [Layer]) -> List<(Layer, Int)> {
  var found = List<(Layer, Int)>(), filled = 0
  for layer in layers {
    filled += layer.beats()
    found.push((layer, filled))
  }

  found
}
