// Where each block is, when the members' arrays are laid out one after another.

import ../planning/script { Block }
import ../planning/shares { Span }

// Each member has a row of `items` items, which is cut into blocks.
pub data Layout { members: Size, blocks: Size, items: Size }

pub fn Layout.span(self, block: Block) -> Span {
  require block.member < @members and block.index < @blocks

  claim result.start == @start(block) and result.end == @end(block)

  row = Span { start: block.member * @items, end: (block.member + 1) * @items }
  if @blocks == 1 { row } else { row.share(@blocks, block.index) }
}

pub spec fn Layout.has(self, block: Block) -> Bool {
  block.member < @members and block.index < @blocks
}

pub spec fn Layout.start(self, block: Block) -> Int { @edge(block.member, block.index) }

pub spec fn Layout.end(self, block: Block) -> Int { @edge(block.member, Int(block.index) + 1) }

spec fn Layout.edge(self, member: Int, index: Int) -> Int {
  opaque

  if @blocks == 0 { return 0 }
  member * @items + index * (@items / @blocks) + min(index, @items % @blocks)
}

pub proof fn blocks_are_apart(layout: Layout) {
  claim every a: Block {
    if layout.has(a) {
      0 <= layout.start(a) <= layout.end(a) <= layout.members * layout.items
    }
  }

  claim every a: Block {
    every b: Block {
      if layout.has(a) and layout.has(b) and a != b {
        layout.end(a) <= layout.start(b) or layout.end(b) <= layout.start(a)
      }
    }
  }
}
