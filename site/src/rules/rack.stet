// Which bottles stay in the cellar. The newest comes first.
import ./wine { Wine }

const rack_size = 10

// There's always one that isn't kept, so a new dance always has room.
const most_kept = 9

pub data TooManyKept {}

spec fn kept(wines: [Wine]) -> List<Wine> { wines.filter(wine => wine.is_kept) }

pub fn add(edit wines: List<Wine>, wine: Wine) {
  spec has_room = (old wines).any(other => not other.is_kept)
  claim if old wines.size < 10 { wines == [wine] + old wines }
  claim if old wines.size >= 10 and has_room {
    any oldest in 0..old wines.size {
      not (old wines)[oldest].is_kept
        and (old wines)[oldest + 1..].all(other => other.is_kept)
        and wines == [wine] + (old wines).without(oldest)
    }
  }

  // No kept bottle is pushed out, altered or moved past another.
  claim kept(wines) == kept([wine]) + kept(old wines)

  if wines.size >= rack_size and wines.find_last_where(other => not other.is_kept) is some(oldest) {
    _ = wines.remove(oldest)
  }

  wines.insert(0, wine)
}

// Two dances can have the same label, so this looks first at the place where the bottle last was.
pub fn find(wines: [Wine], wine: Wine, last_place: Int) -> Int? {
  claim match result {
    some(place) => 0 <= place < wines.size and wines[place].is_same(wine)
    none => every other in wines { not other.is_same(wine) }
  }

  if wines.get(last_place) is some(other) and other.is_same(wine) { return last_place }
  wines.find_where(other => other.is_same(wine))
}

// A bottle that isn't in the cellar enters it as the newest.
pub fn keep(edit wines: List<Wine>, wine: Wine, last_place: Int) {
  spec found = find(old wines, wine, last_place)
  spec was_kept = found is some(place) and (old wines)[place].is_kept
  claim fails == (not was_kept and kept(old wines).size >= 9)
  claim if fails { wines == old wines }
  claim if succeeds {
    match found {
      some(place) => wines == (old wines).with_item_at(place, Wine { ..wine, is_kept: true })
      none => wines.first() == Wine { ..wine, is_kept: true }
    }
  }

  // Keeping one bottle never costs another that's kept, or leaves no room for a new dance.
  claim every other in kept(old wines) { wines.has(other) }
  claim if kept(old wines).size <= 9 { kept(wines).size <= 9 }
  claim if old wines.size <= 10 { wines.size <= 10 }

  place = find(wines, wine, last_place)
  if place is some(at) and wines[at].is_kept { return }
  if wines.count(other => other.is_kept) >= most_kept { fail TooManyKept {} }
  match place {
    some(at) => wines[at].is_kept = true
    none => add(edit wines, Wine { ..wine, is_kept: true })
  }
}

// It stays in the cellar until it's pushed out.
pub fn let_go(edit wines: List<Wine>, wine: Wine, last_place: Int) {
  claim wines == match find(old wines, wine, last_place) {
    some(place) => (old wines).with_item_at(place, Wine { ..wine, is_kept: false })
    none => old wines
  }

  if find(wines, wine, last_place) is some(at) { wines[at].is_kept = false }
}
