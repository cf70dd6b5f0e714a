// Shows that a section's tree makes it one piece, in terms that don't mention the tree.
part of section

proof fn tree_makes_one_piece(tree: [Branch], joint_count: Int, strips: [Strip]) {
  require every strip in strips { strip.from < joint_count and strip.to < joint_count }
  require reaches_every_joint(tree, joint_count, strips)
  claim is_one_piece(joint_count, strips)

  prove every is_in_group: List<Bool> {
    if is_in_group.size == joint_count and no_strip_leaves(is_in_group, strips) {
      every flag in is_in_group { flag == is_in_group[0] }
    }
  } by {
    tree_stays_in_group(tree, strips, is_in_group, tree.size)
  }
}

// However the joints are split into two groups, some strip runs between the groups.
pub proof fn is_in_one_piece(section: Section, is_in_group: [Bool]) {
  require is_in_group.size == section.joints.size
  require every strip in section.strips { is_in_group[strip.from] == is_in_group[strip.to] }
  claim every joint in 0..section.joints.size { is_in_group[joint] == is_in_group[0] }

  tree_stays_in_group(section.tree, section.strips, is_in_group, section.tree.size)
}

proof fn tree_stays_in_group(tree: [Branch], strips: [Strip], is_in_group: [Bool], count: Int) {
  require 0 <= count <= tree.size and is_tree(tree, strips)
  require every strip in strips {
    strip.from < is_in_group.size
      and strip.to < is_in_group.size
      and is_in_group[strip.from] == is_in_group[strip.to]
  }

  claim every index in 0..count {
    tree[index].child < is_in_group.size and is_in_group[tree[index].child] == is_in_group[0]
  }

  if count > 0 { tree_stays_in_group(tree, strips, is_in_group, count - 1) }
}
