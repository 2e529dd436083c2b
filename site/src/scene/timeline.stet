// When each part of a turn is shown, in seconds from the click.
import ../rules/game { Turn }

// The jaws close on the leaf or the stone.
pub const bite = 0.3

// It has gone down the neck.
pub const arrival = 0.68

// The stones strike. The page shows the turn's result from here on, and takes the next move.
pub const crack = 1.15

// A stone that has worn away starts to crumble, is gone, and its grit has settled.
pub const crumble = crack + 0.35
pub const crumbled = crack + 0.5
pub const grit_settled = crack + 1.1

// The last digested word has floated away.
pub const end = 2.7

// A stone that's coughed up has left the stomach, comes out of the mouth, and reaches the ground.
// The page shows the result at `crack`, as for any other move.
pub const heave = 0.3
pub const spit = 0.65
pub const landing = 1.6

pub data Showing { turn: read Turn, seconds: F64 }
