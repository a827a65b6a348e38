// Dances, links and saved cellars that several tests share. The links and the cellars are written
// out as earlier pages made them, since those have to go on opening.
import test_tabs { BrowserTab, open_blank_tab }

// The bass comes in after three of these six bars, and plays two more once they stop. So its bottle
// has five.
pub const five_bar_waltz = "fjj".repeat(6)

// Left to stumble, this has its chord at 19.4 seconds.
pub const thirteen_bar_waltz = "fjj".repeat(14)

pub const six_bar_polka = "fj".repeat(7)
pub const seven_bar_polka = "fj".repeat(8)

pub const seven_bar_polka_link =
  "/#qF1WewGWAZYBARWoRhAAAMEMUMAMUMEMUMAMUMEMUMAMUMEMUMAMUMEMUMAMUMEMUMAMUMEMUMAMUMEMUA"

pub const seven_bar_polka_label = "Lively Polka Rosé; 7 bars in two; 150 beats a minute"

// Its last stomp is at 15.6 seconds. It has 13 bars if it stumbles, and 11 with a bow at 15.7.
pub const waltz_to_a_downbeat = "fjj".repeat(13) + "f"

// That waltz with that bow, and its chord at 16.8 seconds.
pub const bowed_waltz_link =
  "/#xGE6dQGWAZYBASKggwEoAADBDFDBDFDADFDBDFDBDFDADFDBDFDBDFDADFDBDFDBDFDADFDBDFDBDFDA"
    + "DFDBDFDBDFDADFDBDFDBDFDADFDBDFDBDFDADFDBDFDBDFDADFDBDFDBDFDADFDBDFDBDFDADFDBDFDBDFDADFDBDFDBDFD"
    + "ADFAo1PoAUA"

pub const bowed_waltz_label = "Lively Waltz Noir; 11 bars in three; 150 beats a minute"

// FJJ three times and FJ, with a bow at 4.1 seconds and its chord at 4.8.
pub const one_bar_waltz_link =
  "/#UtJ1XwGWAZYBAQTAJQsAAMEMUMEMUMAMUMEMUMEMUMAMUMEMUMEMUMAMUMEMUAuEIFA"

pub const one_bar_waltz_label = "Lively Waltz Noir; 1 bar in three; 150 beats a minute"

pub const broken_link = "/#vinegar"

// The line under the vat while a gift's label is up.
pub const invitation = "A gift! Uncork it to hear the dance."

pub fn as_gift(label: Str) -> Text { "A gift; {label}" }

// Each layer is a meter and its number of bars. With no more fields, it's from before there was
// Uncork or Keep.
pub fn saved_bottle(layers: [(Str, Int)], tempo: Int = 99, more_fields: Str = "") -> Text {
  runs = layers.map(((meter, bars)) => "\{\"meter\":\"{meter}\",\"bars\":{bars}}").join(",")
  "\{\"layers\":[{runs}],\"first_tempo\":{tempo},\"last_tempo\":{tempo}{more_fields}}"
}

// Opens the page on a cellar from before it could outlast a crash.
pub fn open_cellar_of(bottles: [Text], browser: Str = "tab") -> BrowserTab {
  tab = open_blank_tab(browser: browser)
  tab.store(:local, "cellar", "[{bottles.join(",")}]")
  tab.visit("/")
  tab
}

// Each bottle is a Mellow Polka Rosé of this many bars, with no music.
pub fn open_old_cellar(bars: [Int], browser: Str = "tab") -> BrowserTab {
  open_cellar_of(bars.map(count => saved_bottle([("two", count)])), browser: browser)
}
