import ./tree { Forest, Tip }

// Samples at date 0 join one line of descent, 1.5 apart.
fn ladder(names: [Text]) -> Tree {
  var forest = Forest.new(List.filled(names.size, Tip { date: 0.0, population: 0 }), 1)
  forest.go_back_to(0.0)
  forest.start(0)
  for sample in 1..names.size {
    forest.go_back_to(-1.5 * F64(sample))
    forest.start(sample)
    forest.merge(0, 0, 1)
  }

  forest.into_tree(names)
}

test "a tree is written with its names and branch lengths" {
  expect write(ladder(["A", "B-1", "c.2"])) == "((A:1.5,B-1:1.5):1.5,c.2:3);"
  expect write(ladder(["A"])) == "A;"
}

test "a name that could be misread is quoted" {
  expect write(ladder(["St John's", "a_b", "x:(1,2);"]))
    == "(('St John''s':1.5,'a_b':1.5):1.5,'x:(1,2);':3);"
}

test "only ASCII letters, digits, dots and hyphens go unquoted" {
  plain = "abcdefghijklmnopqrstuvwxyzABCDEFGHIJKLMNOPQRSTUVWXYZ0123456789.-"
  for code in 0..256 {
    name = "a{Char(u8(code))}b"
    expected = if plain.bytes.has(u8(code)) {
      "{name};"
    } else if name == "a'b" {
      "'a''b';"
    } else {
      "'{name}';"
    }

    expect write(ladder([name])) == expected
  }
}

test "a branch's length reads back exactly" {
  length = each(1.0 / 3.0, 1e-300, 123456789.123456789, 1e300)
  var forest = Forest.new(List.filled(2, Tip { date: 0.0, population: 0 }), 1)
  forest.go_back_to(-length)
  forest.start(0)
  forest.start(1)
  forest.merge(0, 0, 1)
  text = write(forest.into_tree(["A", "B"]))
  expect text.cut(',').0.trim_prefix("(A:").to_float() == length
}

test "a very deep tree is written" {
  text = write(ladder(List.filled(100_000, "A")))
  expect text.starts_with("(".repeat(99_999) + "A:1.5,A:1.5)") and text.ends_with(",A:149998.5);")
}
