// The player's last few bottles, which the browser keeps between visits.
import storage
import ./rules/wine { Wine }

const shelf_size = 10

live saved = storage.slot("cellar", List<Wine>())

// The newest comes first.
pub live wines = @saved.value

// The bottle whose label is being read.
pub var in_hand: Wine? = none

var unshelved: Wine? = none

pub fn store(wine: Wine) {
  @in_hand = wine
  @unshelved = wine
}

// Saving can be slow and can run other code, so it's kept out of the way of a stomp.
task shelve {
  run while @unshelved is not none

  wine = @unshelved.take() else return
  @saved.change(shelf => {
    shelf.insert(0, wine)
    shelf.truncate(shelf_size)
  })
}

// The label is shown over the vat, which on a small screen is far above the shelf.
pub fn pick_up(wine: Wine) {
  @in_hand = wine
  Window.scroll_into_view("stage")
}

pub fn put_back() { @in_hand = none }
