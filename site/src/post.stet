// Sending bottles and receiving them. A link holds its bottle after the #, which no server sees.
import browser
import ./label { InHand }
import ./rules/link
import ./rules/wine { Wine }

// The latest one of this visit.
pub var gift: Wine? = none

pub fn open_gift() {
  if @gift is some(wine) { label.pick_up(InHand { wine, is_gift: true }) }
}

pub fn address_of(wine: Wine) -> Text? {
  "{window.location.href.cut('#').0}#{try link.encode(wine)}"
}

// A link that's opened in a tab that has the page already doesn't load it again, and may not even
// change its address.
task receive {
  loop {
    if window.location.href.cut('#').1 is some(text) {
      if link.decode(text) is some(wine) {
        @gift = wine
        open_gift()
      } else {
        label.report_breakage()
      }
    }

    await Window.wait_for(["popstate"])
  }
}
