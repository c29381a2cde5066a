// The browser's locks. Stet counts these as a way to reach storage, so they're kept apart from all
// that could be saved.
import browser

pub fn is_supported() -> Bool { navigator.supports("locks") }

pub fn is_held(name: Str) -> Bool {
  locks = await navigator.locks.query()
  (locks.held else []).any(lock => lock.name == name)
}

// Waits for the lock, and holds it until `work` ends.
pub fn hold(name: Str, work: fn()) { _ = await navigator.locks.request(name, _ => await work()) }
