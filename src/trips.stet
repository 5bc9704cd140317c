// A trip from one stop to the next, and the crossings that a route for it is made of. Both the code
// and the claims are written in these terms.

// One passage, taken in one direction. It's `backwards` if she reverses through it.
pub data Crossing {
  passage: Text,
  from: Text,
  to: Text,
  by_ramp: Bool = false,
  backwards: Bool = false,
}

// What a route has to do: take her from one stop to the next.
pub data Trip {
  from: Text,
  to: Text,
  may_back_out: Bool = false,       // Of `from`.
  may_back_out_next: Bool = false,  // Of `to`, on the leg after this one.
}
