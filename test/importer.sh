#!/bin/sh
# Adds the package to a new program, as README.md says to, and releases that. A release holds
# another package's code to other rules than its own, so the demo and the tests can't show this.
set -eu

package=$PWD
folder=$(mktemp -d)
trap 'rm -rf "$folder"' EXIT
cd "$folder"
stet new . tool empty > /dev/null
rm -f src/*.tests
stet add "$package" local/livediff > /dev/null

# Releases src/main.stet, and checks what it prints.
release_prints() {
  stet release
  printed=$(out/main)
  if [ "$printed" != "$1" ]; then
    echo "it printed '$printed', and not '$1'"
    exit 1
  fi
}

# Makes one of the examples in demo/ the program.
use_demo() {
  sed 's|^import livediff|import local/livediff|' "$package/demo/$1.stet" > src/main.stet
}

# README.md's example has to run just as it's shown.
awk '/^```$/ { is_in = 0 } is_in; /^```stet$/ { is_in = 1 }' "$package/README.md" > src/main.stet
release_prints "mark lines 1..3
bread, milk, eggs"

use_demo batch
release_prints "marks at [0, 3, 5]"

use_demo reload
release_prints "# list, bread, Milk, eggs
still marked at 2"

use_demo restart
release_prints "comment at 3
starting afresh: the bookmark is empty or has been cut short"

# A release checks generic code again for each type that it's given, so this makes every call with
# each kind of item.
cat > src/main.stet <<'END'
must only panic explicitly

import local/livediff { Diff, Edit }

type Token = word(Text) | space
data Row { id: Int, cells: List<Text> }

fn works<T: Key + Owned + Copy>(one: T, other: T) -> Bool {
  var diff = Diff<T>.new([one, one, one], [one, one, one], budget: 0)
  diff.apply(Edit { start: 0, end: 3, items: [other, one, other] })
  coarse = copy diff.blocks
  diff = Diff<T>.resume(diff.saved.list(), diff.current.list(), diff.bookmark(), budget: 0)
  if diff.blocks != coarse { return false }
  diff.refine((diff.next_change(-1) else return false).id)
  diff.recompare_all()
  if opened(one).current.size != 1 { return false }
  last = diff.previous_change(3) else return false
  if diff.block(last.id) != last or diff.blocks_touching(0, 3) != diff.blocks { return false }

  while diff.blocks.first() is some(block) and diff.revert_edit(block.id) is some(change) {
    diff.apply(change)
  }

  ends: List<Edit<T>> = [
    Edit { start: 3, end: 3, items: [other] },
    Edit { start: 0, end: 1, items: [other] },
  ]
  report = diff.apply_all(ends)
  if report.events().size != 2 or report.shift_of(last) != 0 { return false }
  if diff.replace_copy(:current, [one, one, one]).differences.is_empty() { return false }

  diff.items(:current).list() == diff.saved.range(0, diff.saved.size)
    and diff.current.view(0, diff.current.size) == diff.saved.view(0, diff.saved.size)
    and diff.current.get(2) is some(item)
    and item == one
}

// Only copying items out asks that they can be copied.
fn opened<T: Key + Owned>(take item: T) -> Diff<T> {
  var diff = Diff<T>.resume([], [], Diff<T>.new([], []).bookmark())
  diff.apply(Edit { start: 0, end: 0, items: [item] })
  diff.apply_all([Edit { side: :saved, start: 0, end: 0, items: [] }])
  diff.replace_copy(:saved, [])
  diff.recompare_all()
  diff
}

fn main() {
  results = [
    works<Text>("a", "b"),
    works<Int>(1, 2),
    works<u8>(1, 2),
    works<Bool>(false, true),
    works<Char>('a', 'é'),
    works<List<u8>>([], [1]),
    works<(Int, Text)>((1, "a"), (1, "b")),
    works<Token>(:space, :word("a")),
    works<Row>(Row { id: 1, cells: [] }, Row { id: 1, cells: ["a"] }),
    works<Int?>(none, 1),
    works<[u8; 2]>([1, 2], [1, 3]),
    works<Box<Text>>(Box.of("a"), Box.of("b")),
    works<Frozen<Text>>(Frozen.of("a"), Frozen.of("b")),
  ]

  Console.print("{results.count(is_right => is_right)} kinds of item work")
}
END
release_prints "13 kinds of item work"

# A program whose own claim rests on the package's has to prove those again, for its own items.
cat > src/main.stet <<'END'
import local/livediff { Diff, Edit }

fn is_clean(diff: Diff<Bool>) -> Bool {
  claim if result { diff.saved.items() == diff.current.items() }

  diff.blocks.is_empty()
}

fn main() {
  var diff = Diff<Bool>.new([true], [false])
  diff.apply(Edit { start: 0, end: 1, items: [true] })
  diff.apply_all([Edit { start: 0, end: 0, items: [false] }])
  diff = Diff<Bool>.resume([true], [false, true], diff.bookmark())
  diff.replace_copy(:saved, [false, true])
  Console.print("clean: {is_clean(diff)}")
}
END
release_prints "clean: true"
