// Why the game turns the player down, in the words that the browsing screen shows.

pub table Refusal  | message: Str {
  no_lead          | "Even you can't spin that. The helped group has to be ahead."
  no_room          | "Three claims is the limit. Go to one with 1, 2 or 3, and drop it with b."
  no_claims        | "Bookmark a claim with b first, or press n to say that nothing works."
  none_left        | "You have no second opinions left in this game."
  nothing_to_check | "There are no bookmarks to ask about. Bookmark a claim with b first."
  nothing_to_undo  | "Nothing to undo."
  already_answered | "The funder already has your answer."
}
