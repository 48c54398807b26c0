// Writes a tree in the Newick format, which most tools for trees can read.

import ./tree { Tree }

// What's left to write. Samples of many dates can make a tree too deep for recursion.
type Task = subtree(Size) | comma | close(Size)

pub fn write(tree: Tree) -> Text {
  var text = "", tasks: List<Task> = [:subtree(tree.root())]
  while tasks.pop() is some(task) {
    match task {
      :subtree(node) => if tree.nodes[node].children is some((left, right)) {
        text.push('(')
        tasks.extend([:close(node), :subtree(right), :comma, :subtree(left)])
      } else {
        add_name(edit text, tree.names[node])
        add_length(edit text, tree, node)
      }
      :comma => text.push(',')
      :close(node) => {
        text.push(')')
        add_length(edit text, tree, node)
      }
    }
  }

  text + ";"
}

// An underscore isn't plain, since outside quotes it stands for a space.
fn add_name(edit text: Text, name: Str) {
  is_plain = name.bytes.all(byte => byte.is_letter() or byte.is_digit() or byte is '.' | '-')
  if is_plain { text.add(name) } else { text.add("'{name.replace("'", "''")}'") }
}

fn add_length(edit text: Text, tree: Tree, node: Size) {
  if node != tree.root() { text.add(":{tree.branch_length(node)}") }
}
