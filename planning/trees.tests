fn family(pattern: Pattern, size: Size, root: Size) -> List<List<Size>> {
  List.filled_by(size, member => Tree { pattern, size, root }.children(member))
}

expect family(:tree, 6, 0) == [[1, 2], [3, 4], [5], [], [], []]
expect family(:ring, 3, 1) == [[], [2], [0]]
expect family(:doubling, 6, 0) == [[1, 2, 4], [3, 5], [], [], [], []]

test "a tree reaches each member once, after its parent" {
  pattern = each(Pattern.all)
  for size in 1..40 {
    tree = Tree { pattern, size, root: size / 3 }
    everyone = List.filled_by(size, member => Size(member))
    expect tree.branch(tree.root).sorted() == everyone
    for member in everyone {
      expect (tree.branch(member) + tree.outside(member)).sorted() == everyone
      expect (tree.parent(member) is none) == (member == tree.root)
      for child in tree.children(member) {
        expect tree.parent(child) == member
        expect tree.level(member) < tree.level(child) <= tree.height()
      }
    }
  }
}
