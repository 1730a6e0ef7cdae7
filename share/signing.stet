// The three signatures that a move needs, in the order that they're given.
pub table Step | signer: Str         | duty: Str {
  agree        | "Receiving carrier" | "Chooses where it fits"
  confirm      | "Sorting lead"      | "Confirms the frame has room"
  approve      | "Supervisor"        | "Approves the move"
}
