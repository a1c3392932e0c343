// "Keep her at": setting the mark, and keeping her when she reaches it.
import ../life/mark { Mark }
import ./shelving { commit_for_her, move_to_jar }
import ./tending

pub fn set_mark(chosen: Mark?) {
  outcome = commit_for_her(stock => {
    stock.set_mark(chosen)
    if chosen is none { :nothing_to_save } else { :mark_picked }
  })

  if outcome == :mark_picked { keep_if_at_mark() }
}

// If another tab turns out to have taken over, the mark has gone with this one's drop.
pub fn keep_if_at_mark() {
  tending.commit(stock => {
    if not stock.is_at_mark() { return :nothing_to_save }
    stock.set_mark(none)
    move_to_jar(edit stock)
  })
}
