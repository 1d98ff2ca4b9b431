// Says why a text can't be read, and where.

// The place is the first character that no valid text could have there, or just past the end if the
// text stops short. For too many copies, it's a count's `*`. Lines and columns count from 1, and
// columns count code points.
pub data InvalidText { message: Text, line: Int, column: Int }

pub InvalidText is Shown {
  fn text(self) -> Text { "line {@line}, column {@column}: {@message}" }
}

// Code that fails with one of these leaves the text that's unread at the place of the problem.
pub table Problem | message: Str {
  no_label        | `expected a label`
  unclosed_list   | `expected a link or ]`
  unclosed_bag    | `expected a link or }`
  unclosed_ring   | `expected a link or )`
  after_tree      | `expected nothing more after the tree`
  unclosed_quote  | `expected a closing quote`
  raw_control     | `a character below the space has to be escaped within quotes`
  unknown_escape  | `an escape has to be \", \\ or one of \x00 to \x1f, in lowercase`
  back_with_root  | `a tree with a root can't have a ^`
  back_at_start   | `the starting node can't have a ^`
  back_twice      | `a node can't have a second ^`
  count_at_start  | `the starting node can't have a count`
  count_twice     | `a node can't have a second count`
  no_count        | `a * has to follow a count, in bare digits that don't start with 0`
  no_counted_node | `expected a label after the *`
  too_many_copies | `this count makes more copies than max_copies allows`
}

// `before` is all of the text that comes before the problem.
pub fn refusal(problem: Problem, before: [u8]) -> InvalidText {
  line_start = if before.find_last('\n') is some(at) { at + 1 } else { 0 }
  InvalidText {
    message: problem.message,
    line: before.count(byte => byte == '\n') + 1,
    column: before[line_start..].count(starts_code_point) + 1,
  }
}

fn starts_code_point(byte: u8) -> Bool { byte is not 0x80..=0xbf }
