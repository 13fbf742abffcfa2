// Tells an example's ordinary pattern from its lone blots and marks.

// So many blots, leaves or dashes are a pattern, and not slips, if there are at least three, and at
// least one for every 25 steps. It goes by their number, since that's the same however a picture is
// read.
pub fn is_formed_by(count: Size, steps: Size) -> Bool { count >= 3 and count * 25 >= steps }
