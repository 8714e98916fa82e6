// What's holding the basket. It stays tipped until every key and finger has let go.

pub type Holder = space | pointer(id: Int)

var holders = Set<Holder>()

pub live is_held = not @holders.is_empty()

pub fn hold(holder: Holder) { @holders.add(holder) }

// Returns whether it was holding the basket.
pub fn release(holder: Holder) -> Bool { @holders.swap_remove(holder) }

pub fn release_all() { @holders = Set() }
