// The sizes of screen that layouts are tried on, as widths and heights.

// Each has two phones, a screen that's only just wide enough for its wide layout, and a laptop.
pub const screens_for_gifts = [(320, 568), (390, 844), (720, 600), (1280, 800)]
pub const screens_for_the_banner = [(320, 568), (390, 844), (900, 600), (1280, 800)]

// All but the last are too low to show the whole stage, so the banner has to follow the scrolling.
pub const low_screens = [
  (915, 412), (932, 430), (911, 433), (1024, 500), (844, 390), (360, 360), (1280, 800),
]
