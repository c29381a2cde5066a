// Whether the game is being watched in this window.
import tab

pub var is_paused = false

pub fn set_paused(paused: Bool) { @is_paused = paused }

// A window that's hidden or paused leaves the clock alone, and so the gods sleep. It has to hear
// that it's hidden, and can't just look, since a page that's been left is frozen until it's back.
pub live is_awake = tab.visible and not @is_paused
