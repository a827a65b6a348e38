// The player's bottles, which the browser keeps between visits.
import storage
import ./rules/rack
import ./rules/wine { Wine }

// Where earlier pages kept the cellar. It's only read, and stands in until the first change.
live inherited = storage.slot("cellar", List<Wine>(), shows_notice: false)

// This is the one area that outlasts a crash. The slot's own notice would cover a pad.
live saved = storage.slot("cellar", @inherited.value, area: :unsent, shows_notice: false)

pub live is_unsaved = @saved.has_failed

// The newest comes first.
pub live wines = @saved.value

// `place` is where it was on the shelf when it was picked up.
pub data InHand { wine: Wine, place: Int = 0, is_gift: Bool = false }

// The bottle whose label is being read.
pub var in_hand: InHand? = none

pub live is_gift_up = @in_hand is some(bottle) and bottle.is_gift

// Whether there's a link that couldn't be read, in the label's place.
pub var is_broken = false

// From a bow, the label's place is reserved for that dance, until anything else is done with it.
type Reservation = free | held | due(bottle: InHand, delay: Duration)

var reservation = Reservation.free

var unshelved: Wine? = none

pub fn store(wine: Wine) { @unshelved = wine }

// Saving can be slow and can run other code, so it's kept out of the way of a stomp.
task shelve {
  run while @unshelved is not none

  wine = @unshelved.take() else return
  @saved.change(shelf => rack.add(edit shelf, wine))
}

// A save that was made as the last page closed may not be safe from a crash yet. Any write to its
// area makes it so. This first gives the browser time to put back what a crash has taken.
task secure_last_save {
  await sleep(1s)
  if @saved.found is not none { secure() }
}

fn secure() {
  claim before Storage.set(_, key, _) { key != "cellar" }

  _ = Storage.set(:unsent, "secured at", "{Clock.now()}")
}

pub fn is_kept(bottle: InHand) -> Bool {
  rack.find(@wines, bottle.wine, bottle.place) is some(place) and @wines[place].is_kept
}

pub fn keep(bottle: InHand) {
  @saved.change(shelf => rack.keep(edit shelf, bottle.wine, bottle.place))
}

pub fn let_go(bottle: InHand) {
  @saved.change(shelf => rack.let_go(edit shelf, bottle.wine, bottle.place))
}

pub fn give(bottle: InHand) {
  put_back()
  @in_hand = bottle
}

pub fn reserve() {
  if @in_hand is none and not @is_broken { @reservation = :held }
}

pub fn give_later(bottle: InHand, delay: Duration) {
  if @reservation is :held { @reservation = :due(bottle, delay) }
}

task give_when_due {
  run while @reservation is :due(_, _)

  :due(bottle, delay) = @reservation else return
  await sleep(delay)
  give(bottle)
}

// The label is shown over the vat, which on a small screen is far above the shelf.
pub fn pick_up(bottle: InHand) {
  give(bottle)
  Window.scroll_into_view("stage")
}

pub fn put_back() {
  @in_hand = none
  @is_broken = false
  @reservation = :free
}

pub fn report_breakage() {
  put_back()
  @is_broken = true
  Window.scroll_into_view("stage")
}
