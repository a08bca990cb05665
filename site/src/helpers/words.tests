// What the page says, where several tests expect it. This is the tests' own copy: one that was read
// from remarks.stet would agree with any slip there.
pub const come_back = "Bring the line back to its starting dot to close the loop."
pub const let_go = "Let go to close the loop."
pub const draw_on = "Draw on from the loose end to the dot."
pub const add_or_close = "Add more points, or choose Close loop."
pub const running_out = "The line is running out. Close the loop, or undo."
pub const pick_ends = "Tap the two ends of the stretch to cut out."
pub const flawless = "Flawless! No loop could do it with fewer crossings."
pub const solved = "Solved! For a flawless jewel, do it with only 1 crossing."
pub const over_a_sample = "The line runs over a sample. Drag it clear."
pub const one_crossing_too_many = "Every sample is right, but that's 1 crossing too many."
pub const wrong_way = "The shape is right, but it runs the wrong way. Choose Reverse."
