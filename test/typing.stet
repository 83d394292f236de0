// How the tests and the scripts write keys, and read a screen.

// Together these clear gentle 1 in 8 moves. Cart 3 leaves in the opening's third.
pub const opening = "1v 3^ ^"
pub const the_rest = "4^ 5>>>1vv2<<<4^^^"
pub const short_way = "{opening}{the_rest}"

// This takes 10 moves.
pub const long_way = "4^ v {short_way}"

// The keys as a terminal sends them, where < > ^ and v are the arrows.
pub fn with_arrows(keys: Str) -> Text {
  keys.replace("^", "\x1b[A").replace("v", "\x1b[B").replace(">", "\x1b[C").replace("<", "\x1b[D")
}

// The screen with a single space between words, since a message may be wrapped over several lines.
pub fn squeezed(screen: Str) -> Text { screen.words().list().join(" ") }
