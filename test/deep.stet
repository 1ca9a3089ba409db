// Compares documents that are nested far deeper than the stack could follow. An argument sets how
// many groups deep they go, and deep_as_script.sh runs this as JavaScript.

import blockflow { Block, Column, Style }

fn groups(depth: Int, height: Int) -> Block<Int> {
  var root = Block.leaf("text", Style {}, height)
  for _ in 0..depth { root = Block.group("quote", Style {}, [root]) }
  root
}

fn rows(depth: Int, height: Int) -> Block<Int> {
  var root = Block.leaf("text", Style {}, height)
  for _ in 0..depth {
    root = Block.row("row", Style {}, [Column.new("column", Style {}, [root])])
  }

  root
}

// `nest` builds a document around one leaf of this height.
fn check(shape: Str, nest: fn(Int) -> Block<Int>) {
  document = nest(10)
  if not document.equals(nest(10)) { panic("documents that are built alike should be equal") }
  if document.equals(nest(11)) { panic("documents whose leaves differ shouldn't be equal") }
  Console.print("compared {shape}")
}

fn main() {
  depth = (Env.args().first()?.to_int()) else 2_000_000
  check("{depth} nested groups", height => groups(depth, height))
  check("100000 nested rows", height => rows(100_000, height))
}
