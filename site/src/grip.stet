// What's holding the basket. It stays tipped until every key and finger has let go.

pub type Holder = key(code: Text) | pointer(id: Int)

var holders = Set<Holder>()

pub live is_held = not @holders.is_empty()

pub fn hold(holder: Holder) { @holders.add(holder) }

pub fn release(holder: Holder) { _ = @holders.swap_remove(holder) }

pub fn release_all() { @holders = Set() }

// A key that's let go in another window is never reported.
task release_on_blur {
  loop {
    await Window.wait_for(["blur"])
    release_all()
  }
}
