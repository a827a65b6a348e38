// The player's bottles, which the browser keeps between visits.
import storage
import ./rules/rack
import ./rules/wine { Wine }

// Where earlier pages kept the cellar. It's only read, and stands in until the first change.
live inherited = storage.slot("cellar", List<Wine>(), shows_notice: false)

// This is the one area that outlasts a crash. The slot's own notice would cover a pad.
live saved = storage.slot("cellar", @inherited.value, area: :unsent, shows_notice: false)

pub live is_unsaved = @saved.has_failed

// The newest comes first.
pub live wines = @saved.value

var unshelved: Wine? = none

// The bottle is on the shelf as soon as the present event has been dealt with.
pub fn queue_for_shelf(wine: Wine) { @unshelved = wine }

// Saving can be slow and can run other code, so it's kept out of the way of a stomp.
task shelve {
  run while @unshelved is not none

  wine = @unshelved.take() else return
  @saved.change(shelf => rack.add(edit shelf, wine))
}

// A save that was made as the last page closed may not be safe from a crash yet. Any write to its
// area makes it so. This first gives the browser time to put back what a crash has taken.
task secure_last_save {
  await sleep(1s)
  if @saved.found is not none { secure() }
}

fn secure() {
  claim before Storage.set(_, key, _) { key != "cellar" }

  _ = Storage.set(:unsent, "secured at", "{Clock.now()}")
}

// Two bottles can be alike, so `last_place` says where on the shelf this one was picked up.
pub fn is_kept(wine: Wine, last_place: Int) -> Bool {
  rack.find(@wines, wine, last_place) is some(place) and @wines[place].is_kept
}

pub fn keep(wine: Wine, last_place: Int) {
  @saved.change(shelf => rack.keep(edit shelf, wine, last_place))
}

pub fn let_go(wine: Wine, last_place: Int) {
  @saved.change(shelf => rack.let_go(edit shelf, wine, last_place))
}
