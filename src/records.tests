import ./layout
import ./posts { Post }
import ./samples { hidden, visible }

fn sample() -> Tree {
  Tree.of([
    Post { ..visible("a"), old_link: "/old?a,1" },
    hidden("b", "a"),
    visible("c", "b"),
    hidden("d", "c"),
  ])
}

test "every post is in the map of links" {
  expect to_csv(
    link_rows("t", sample(), layout.arrange(sample(), 5, :branch), `/{discussion}/{post}`)
  ) == """
    discussion,post,outcome,old_link,new_link
    t,a,comment,"/old?a,1",/t/a
    t,b,placeholder,,/t/b
    t,c,reply,,/t/c
    t,d,omitted,,

    """
}

test "a direct reply keeps its parent, and the others lose theirs" {
  expect to_csv(lost_parents("t", sample(), layout.arrange(sample(), 5, :branch))) == """
    discussion,post,old_parent,new_parent,reason
    t,c,b,a,flattened
    t,d,c,,omitted

    """
}

test "a promoted post loses its parent, and its direct replies keep theirs" {
  tree = Tree.of([
    visible("a"),
    visible("b", "a"),
    visible("c", "b"),
    visible("x", "a"),
    visible("y", "x"),
  ])
  expect to_csv(lost_parents("t", tree, layout.arrange(tree, 2, :branch))).lines()[1..]
    == ["t,c,b,a,flattened", "t,x,a,,promoted"]
}

expect to_csv(List<LostParent>()) == "discussion,post,old_parent,new_parent,reason\n"
