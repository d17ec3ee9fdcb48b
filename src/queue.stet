// The order of the themes in the rotation. rotation.stet shows and changes it, and stand_ins.stet
// takes from it.
import server/members { Members }
import ./access
import ./roles { Role }
import ./state { Listing, Listings, ThemeKey }

// Front first.
pub fn in_order(listings: Listings) -> List<ThemeKey> {
  claim every key: ThemeKey { result.has(key) == (listings.row(key)?.place is not none) }
  claim every later in 0..result.size {
    every earlier in 0..later {
      (listings.row(result[earlier])?.place else 0) <= (listings.row(result[later])?.place else 0)
    }
  }

  queued = listings.all().to_list().filter(((_, listing)) => listing.place is not none)
  queued.sorted_by(((_, listing)) => listing.place else 0).map(((key, _)) => key)
}

// The first theme that isn't passed over.
pub fn next_up(listings: Listings, accounts: Members) -> ThemeKey? {
  claim match result {
    some(key) => is_next(listings, accounts, key)
    none => every key: ThemeKey { not is_usable(listings, accounts, key) }
  }

  in_order(listings).first_where(key => access.may_stand_in(accounts, key.0))
}

pub fn send_to_back(edit listings: Listings, key: ThemeKey) {
  claim went_to_back(old listings, listings, key)

  last = listings.all().values().filter_map(listing => listing.place).max() else 0
  listings.put(key, Listing { place: last + 1 })
}

// ## For the claims

// This doesn't ask access.stet, or a slip there would change the claims along with the code.
pub spec fn is_usable(listings: Listings, accounts: Members, key: ThemeKey) -> Bool {
  listings.row(key)?.place is not none
    and accounts.get(key.0) is some(editor)
    and not editor.disabled
    and editor.role >= Role.editor.rank()
}

pub spec fn is_next(listings: Listings, accounts: Members, key: ThemeKey) -> Bool {
  is_usable(listings, accounts, key) and every other: ThemeKey {
    if is_usable(listings, accounts, other) {
      (listings.row(key)?.place else 0) <= (listings.row(other)?.place else 0)
    }
  }
}

pub spec fn went_to_back(before: Listings, after: Listings, key: ThemeKey) -> Bool {
  after.differs_only_at(before, key)
    and after.row(key)?.place is some(back)
    and every other: ThemeKey {
      if before.row(other)?.place is some(place) { place < back }
    }
}
