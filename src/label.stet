// What a point is labeled with.

// Why a point has no place.
pub type Reason =
  | no_place      // The server knows of nothing there.
  | no_answer     // The server failed, or wasn't asked because the run was offline or had given up.
  | bad_position  // The point's latitude or longitude is missing or invalid, or its row is short.

pub type PlaceName = Text where not it.is_blank()

pub type Label = place(PlaceName) | unresolved(Reason)

// Returns true if the label is what the server said, even if that's that it knows of nothing there.
pub fn Label.is_answer(self) -> Bool { self is :place(_) | :unresolved(:no_place) }
