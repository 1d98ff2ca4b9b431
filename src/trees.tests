fn Tree.add_leg(edit self, parent: Int, take leg: Label, take foot: Label) {
  top = @add(parent, leg, :ring)
  @add(top, foot, :bag)
  @move_first_link_last(top)
}

test "copying a branch gives the tree that building it again does" {
  var built = Tree<Text>.new("table", :list)
  if each(false, true) { built = built.without_root() }
  frame = built.add(0, "frame", :bag)
  built.add_leg(frame, "leg", "foot")

  var copied = copy built
  for _ in 0..2 {
    built.add_leg(frame, "leg", "foot")
    copied.copy_branch(frame, 2, 4)
    expect copied == built
  }
}
