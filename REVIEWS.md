# Reviews

## 2027-01-07, at 121f558
Lines count from 0, and a range leaves out its end. A block is written as its saved span / its current span. The budget is the default, and edits are to the current copy.

**What I tried,** from a program that imports the package:
- 1.8 million drawn steps with many ties and budgets from 0 to 2^56, against a twin that restarted before each step and made every edit as a batch. They always agreed. A shorter run passed as JavaScript too.
- 5,500 pairs of copies with up to 500 lines that differ, against a known shortest answer. `new`, `refine`, `recompare_all` and `replace_copy` always met it.
- A million lines that were reversed, shuffled, sorted, doubled or periodic. No call took 2 s. Dense batches among repeats, typing in a huge coarse block, and memory after 1,000 large pastes were fine too.
- Bookmarks with each number changed, with other copies, and out of date.
- Releasing importers with claims of their own, and as libraries for JavaScript and Python.

No difference was ever hidden, and nothing panicked.

### Bugs, worst first
**1. `replace_copy` loses the ids of blocks that are far from any change, if few lines occur just once.**
- Input: both copies have 3,000 lines, and line i is the number i mod 1500, so the file is the same content twice. Replace each of the lines 5, 35, …, 2975 with `x`, which gives 100 blocks. Take the current lines, make the first `first` and the last `last`, and remove 310..910. Give those to `replace_copy(:current, …)`.
- Right answer: the 80 blocks outside the removed lines keep their ids, since README.md says of `replace_copy` that "the blocks keep their ids", and editors pin comments to them. The same three edits as a batch keep all 80, and mark 764 lines.
- What it did: it found 65 differences, left 13 blocks and marked 4,804 lines. Only 12 of the 100 ids were left. `recompare_all` then still marked 2,504 lines.
- A column of data does it too. For each of 100,000 lines set x, from 1, to x × 48271 mod 2147483647, and write x mod 5000. Replace the lines 5, 1005, … with `x`, and reload with the same two ends changed and 10010..10610 removed. It lost 26 of the 100 ids and marked 175,766 lines, where the batch loses none and marks 804. With 400 lines removed, it's right.
- For the owner: the ticket for `replace_copy` asked it to compare "just as a new diff would", and you allowed `new` and `refine` to mark too much when over 500 lines differ. Neither ticket speaks of ids being lost that way.

**2. A bookmark that contradicts itself is blamed on the copies.** This is minor, since it's still refused.
- Input: resume `a b c d e` and `a B c d e` from `[1, 5, 5, 1, 1, 0, 1, 99, 1, 2, 0]`. That's their own bookmark, but for a block that ends at line 99 of a copy which it says has 5. Or resume `a b` and `a b c` from `[1, 2, 3, 0, 0]`, which has two sizes and no block.
- Right answer: `:damaged`, which README.md gives for a list that no diff gives.
- What it did: `:other_items`, so an editor would tell its user that an untouched file had changed.

**3. Borrowed items are refused, though README.md allowed any type that can be a Map's key.** This is minor too.
- Input: `Diff.new(text.lines(), text.lines())`. Its items are Str, which can be a Map's key.
- Right answer: by those words, it compiles. The words may be all that's wrong, and the next commit changes them.
- What it did: it's refused with "needs a type that is Owned".

### Gaps for the owner to decide
README.md or NOTES.md allows each of these, but they could hurt a user.
- **Should typing on one line take the id from a block that's some way off?** In `a p q r b`, add `p q r` at 1, which gives a block at 1..1 / 1..4. Replace `b` with `B`, three unmarked lines later. The block vanishes, and one with a new id appears at 4..5 / 4..8. Undoing that doesn't bring the id back, so a comment on a duplicated passage is lost.
- **Should a bookmark be accepted for other lines?** The one for `a b c d e` and `a B c d e` also resumes `v w x y z` and `v W x y z`, and the first two swapped. The old id then names an unrelated change, with no warning. A hash of the copies would catch that. NOTES.md has this as its open question.
- **May an id come back after a crash?** Take a bookmark of an unchanged `a b c`. Change `a`, which gives id 0, and undo that. Resume from that bookmark, and change `c`. That's id 0 too, so anything that was stored for the first block lands on the second.
- **Should a very large budget be safe in a batch?** Removing every tenth of a million blank lines took 0.3 s with the default, 1.3 s with 20,000 and 59 s with a million, as README.md warns.

## 2027-01-07, at 5b125d3
A second look at the same code, where the review above didn't look. Its bugs 1 and 2 and its gaps are still open. The terms are the same, `_` is a blank line, and marked lines are counted in both copies.

**What I tried,** from a program that imports the package:
- A search through files of repeating records, with the same edit or move in each record, for the slowest batch and the most marks. It found both bugs below.
- Six real source files with over 500 lines moved, copied, indented or renamed, against a known shortest answer. Of 390 comparisons, 12 marked over a fifth too much, and the worst marked two thirds too much. The owner has allowed that.
- 3 million short runs of edits that were then undone, with one real change left elsewhere. None left a stray mark.
- Inputs that could slow a search or a hash, such as 1 KB lines that differ only in the middle, and growing a copy to 3 million items one at a time and emptying it again. All were quick, and the slowest of 3,000 pastes that filled the budget took 3 ms.
- Changing a diff through its read-only fields, which doesn't compile, and edits at the limits of Int, which are refused.
- Releasing an importer with 12 more kinds of item, such as trees, empty records and 8 KB arrays.

Nothing panicked.

### Bugs, worst first
**1. A replace-all in a double-spaced file can take up to a minute as a batch, with the default budget.**
- Input: both copies have 200,000 lines, which are `line 0`, `_`, `line 1`, `_` and so on. One batch replaces each of the 100,000 lines that aren't blank with three: a blank line, itself and another blank line.
- Right answer: well under a second. The same edits, given to `apply` one by one from the top, take 0.09 s in all, and `replace_copy` with the result takes 0.1 s. All three mark 200,000 lines. The ticket asked for batches because separate edits were slow, and allowed about a second for 100,000. README.md's only warning is to keep the budget modest, and it gives 0.2 s for 100,000 edits among repeats with the default.
- What it did: `apply_all` took 7.7 s. With a million lines and 500,000 edits it took 43 s, where separate edits took 0.6 s.
- With `---` in place of the first blank line that's added, those times are 4.9 s and 28 s. With `x` for every line that isn't blank, they're 11 s and 68 s. The `---` case falls to 0.4 s and 1.8 s with a budget of 200.

**2. `apply_all` and `apply` can mark many unchanged lines, in blocks that aren't coarse.** This is minor, since no difference is hidden.
- Input: both copies are `x _` 333 times over. One batch replaces each `x` with `_ x _`, so it only adds blank lines.
- Right answer: 666 marked lines, all of them added, as the same edits give one by one. README.md names only `new`, `refine` and `replace_copy` as marking too much when over 500 lines differ, and offers `apply_all` as the way round that.
- What it did: it marked 830 lines, and showed 82 saved lines as changed or removed. `recompare_all` left them marked.
- One edit does it too. For each of 1,300 lines set x, from 1, to x × 48271 mod 2147483647, and write x mod 200. Replace 0..1300 with the same lines, but with `first` for the first, `last` for the last and 300..900 left out. That fits the budget, and 604 lines differ. It marked 1,302 in 52 blocks.
- For the owner: you allowed this of `new` and `refine`. If it's acceptable in an edit too, only README.md has to change.
