// Limits the work that a whole batch spends on its stretches' neighbors. Each stretch has a budget
// too, but 100,000 stretches that each spent theirs would hang an editor.

// This much work takes about 5 µs at worst.
const work_per_edit = 200

// The work starts out as the square of the budget, which is more than any one stretch can spend. So
// it never stops a single edit, or a batch of one. The budget is wider than a Size for `refine`.
pub data Allowance { budget: Int, edit_count: Size = 0, spent: i128 = 0 }
  where 0 <= budget <= 1 << 60 and spent >= 0

// Each of a batch's edits adds to the allowance once, when a stretch first reaches it.
pub fn Allowance.reach(edit self, edit_count: Size) { @edit_count = max(@edit_count, edit_count) }

// Pays for searching `size` items of which `marked` are marked, if the allowance has that much. A
// search's time goes with the two together.
internal fn Allowance.spend(edit self, size: Int, marked: i128) -> Bool {
  proved require size > 0, marked >= 0

  left = i128(@budget) * @budget + i128(@edit_count) * work_per_edit - @spent
  if marked > left.floor_div(size) { return false }
  @spent += size * marked
  true
}
