// Real climbs, as moves and as a diary's lines.

// Two ways down tree 5, each without its last move.
pub const direct = "rh c2 rf c1 rh b1 lf b2 lh d1 rh d2 rf d3 lf d4 lh d5 rf d6 rh f4 rf f5 lf f3"
  + " lh h5 rf h6 lf h4"

pub const roundabout = "lh a5 lh c3 rh a1 rf c1 lh b1 lf b2 rh d1 lh d2 rf d3 lf d4 rh d5 rf d6"
  + " lh f4 rf f5 lf f3 rh h5 rf h6 lf h4"

pub const hinted_best_on_five = "5 best hinted 285 285 {direct} rh r2\n"
pub const unaided_best_on_five = "5 best unaided 316 285 {roundabout} lh r2\n"

pub const on_seven = "7 climb unaided 14 455 rh c2\n"
pub const on_ten = "10 climb unaided 31 431 lh c4 lf c6\n"

// Trees 58 and 59 grow quickly, which suits tests that start many games. From here, `rh s3` gets
// down tree 58 at par.
pub const nearly = "rh a5 rf a6 lf a7 rh d5 lf d6 rf d4 lh f5 lf f3 rf f4 rh f2 lh h3 rf h2 lf f1"
  + " rf h1 lh g1 rh g2 lf i1 rf i2 lh i3 lf i4 rh i5 rf i6 lh i7 lf i8"

pub const nearly_down = "58 climb unaided 379 394 {nearly}\n"
pub const down_at_par = "58 best unaided 394 394 {nearly} rh s3\n"
