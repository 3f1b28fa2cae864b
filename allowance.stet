// Limits the work that a whole batch spends on its stretches' neighbors. Each stretch has a budget
// too, but 100,000 stretches that each spent theirs would hang an editor.

// This much work takes about 5 µs at worst.
const work_per_edit = 200

// The work starts out as the square of the budget, which is more than any one stretch can spend. So
// a batch of one edit does what that edit does alone.
pub data Allowance { budget: Size, spent: i128 = 0 } where spent >= 0

// Pays for searching `size` items of which `marked` are marked, if the allowance has that much once
// `edit_count` of the batch's edits have added to it. A search's time goes with the two together.
internal fn Allowance.spend(edit self, size: Int, marked: i128, edit_count: Size) -> Bool {
  proved require size > 0, marked >= 0

  left = i128(@budget) * @budget + i128(edit_count) * work_per_edit - @spent
  if marked > left.floor_div(size) { return false }
  @spent += size * marked
  true
}
