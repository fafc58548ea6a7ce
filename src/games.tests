// Games that several tests play, as they're typed, with a space between lines. Nobody types where
// the last piece goes. Unless a comment says otherwise, two people play and Blue picks first.

// In any box, the first four pieces fill Red's ramp, and the next four Blue's.
pub const in_order = "A R1 B R2 C R3 D R4 E B1 F B2 G B3 H"

// In box 1, Red gets the four steepest slopes, and Blue the flats and the two gentlest.
pub const lopsided = "A R1 B R2 C R3 D R4 G B1 H B2 E B3 F"

// In box 1, Red gives up a sure win in turn 5, by placing A in B1, and Blue wins by 0.099469 s.
pub const slip_in_turn_5 = "B R1 J R2 C R3 G R4 A B1 D B2 I B3 H"

// A return race for that game, with Red picking first. Red wins by 0.098875 s, a shade less.
pub const close_return = "B R1 J R2 A R3 C R4 E B1 G B2 F B3 D"

// In box 1, Red gets turn 5 right, but gives up the sure win in turn 6, by offering D.
pub const slip_in_turn_6 = "B R1 J R2 C R3 G R4 A B2 D B1 E B3 F"

// The practice for that game, in which Red offers H and wins by 0.194 s.
pub const win_from_turn_6 = "H B1 E B3 I"

// In box 7, Red gives up a sure win by the very first placing, so the report's search is long.
pub const slip_in_turn_1 = "C B1 J R1 A B2 G R2 D B3 H R3 E B4 F"

// Just Red's moves, against the computer in box 7. Offering H in turn 6 gives up a sure win.
pub const loss_to_computer = "B1 E B3 D R4 H R3 C"

// In box 7, Red's ramp begins with the rise and Blue's with the flat, and the rest are slopes.
pub const rise_first = "H R1 G B1 A R2 B B2 D R3 C B3 E R4 F"

// In box 11, both builders give up a sure win, Red in turn 6 and Blue in turn 7.
pub const dead_heat = "D R1 F R2 H R3 B R4 C B1 E B2 I B3 J"
