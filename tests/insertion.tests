// Checks on random documents that inserting an empty block is harmless, which is rule 3 in
// NOTES.md.

import blockflow { Block, Column, LayoutError, Style, lay_out }
import ./distances { expect_path }
import ./documents { for_documents, for_extreme_documents, measure }
import ./helpers { insertions, map_inner, rectangles }

fn empty_blocks() -> List<Block<Int>> {
  plain = Block<Int>.group("extra", Style {}, [])
  spacer = Column.new("extra", Style {}, [plain], :middle)
  [
    plain,
    Block.leaf("extra", Style {}, 0),
    Block.group("extra", Style { height: :fixed(0), width: :percent(150) }, [plain, plain]),
    Block.row("extra", Style {}, [spacer, spacer]),
  ]
}

test "inserting an empty block anywhere moves nothing else" (seed: u64, kind: u8) {
  extra = empty_blocks()[kind % 4]
  for_documents(seed, (root, page) => {
    before = lay_out(root, page, measure)
    for changed in insertions(root, extra) {
      after = lay_out(changed, page, measure)
      expect rectangles(after) == rectangles(before) and after.height == before.height
      expect after.canvas == before.canvas
    }
  })
}

// The same document, with `extra` in every place where it could go.
fn stuffed(root: Block<Int>, extra: Block<Int>) -> Block<Int> {
  block = map_inner(root, inner => stuffed(inner, extra))
  :children(children) = block.content else return block
  Block.group(root.name, root.style, [extra] + children.flat_map(child => [child, extra]))
}

test "inserting empty blocks never gets a document refused, even at the limit" (
  seed: u64,
  kind: u8,
) {
  for_extreme_documents(seed, (root, page) => {
    before = lay_out(root, page, measure) catch LayoutError(_) { return }

    // The first ones don't move the document, and the second ones don't move the first.
    once = stuffed(root, Block.group("first", Style {}, []))
    middle = lay_out(once, page, measure)
    expect middle.blocks.filter(block => block.name != "first").map(block => block.frame)
      == before.blocks.map(block => block.frame)

    after = lay_out(stuffed(once, empty_blocks()[kind % 4]), page, measure)
    expect rectangles(after) == rectangles(middle)
    expect after.height == before.height and after.canvas == before.canvas

    for upper, above in middle.blocks {
      for lower, below in middle.blocks {
        bands = middle.between(upper, lower) else continue
        expect_path(bands, above.frame.bottom(), below.frame.y)
      }
    }
  })
}
