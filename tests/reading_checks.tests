// Compares `read` with its model, for the tests that make texts.

import canontree { read }

import ./reading_model { place_of_problem }

pub fn expect_same_as_model(text: Str) {
  expected = reading_model.tree_of(text)
  tree = read(text) catch problem {
    expect expected is none and (problem.line, problem.column) == place_of_problem(text)
    return
  }

  expect expected == tree
}
