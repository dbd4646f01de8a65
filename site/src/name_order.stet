// Puts a class's children in the order that she chose.
import text_search

import ./lists { Entry, listed, read_lines }
import ./names { Child }
import ./spelling { cut_at_marks }

pub table NameOrder | label: Str {
  last_name         | "By last name"
  first_name        | "By first name"
  as_listed         | "As listed"
}

pub fn children_in(list: Str, order: NameOrder) -> List<Child> {
  claim is_permutation(result, listed(list))
  claim if order is :as_listed { result == listed(list) }
  claim every at in 1..result.size {
    if may_follow(result[at - 1], result[at], order) returns is_right { is_right }
  }

  entries = entries_in(list, order)
  prove every at in 1..entries.size {
    if may_follow(entries[at - 1].child, entries[at].child, order) returns is_right { is_right }
  }

  entries.map(entry => entry.child)
}

pub fn entries_in(list: Str, order: NameOrder) -> List<Entry> {
  claim every at in 1..result.size {
    order is :as_listed
      or sort_key(result[at - 1].child, order) <= sort_key(result[at].child, order)
  }

  var entries = read_lines(list)
  if order is not :as_listed { entries.sort_by(entry => sort_key(entry.child, order)) }
  entries
}

// The order of an early copy's sheets. When those were printed, the marks after a name counted as
// much as its letters.
pub fn children_in_early_order(list: Str, order: NameOrder) -> List<Child> {
  claim is_permutation(result, listed(list))
  claim if order is :as_listed { result == listed(list) }
  claim every at in 1..result.size {
    if is_in_order(with_marks(result[at - 1]), with_marks(result[at]), order) returns is_right {
      is_right
    }
  }

  var children = listed(list)
  if order is not :as_listed {
    children.sort_by(child => filed_as(child.first.plain, child.last.plain, order))
  }

  children
}

// Notes are ignored, and the marks after a name only break ties.
fn sort_key(child: Child, order: NameOrder) -> ((Text, Text), (Text, Text)) {
  (first, last) = (child.first.plain, child.last.plain)
  (filed_as(cut_at_marks(first).0, cut_at_marks(last).0, order), filed_as(first, last, order))
}

// Case and accents are ignored. So is the browser's language.
fn filed_as(first_name: Str, last_name: Str, order: NameOrder) -> (Text, Text) {
  (first, last) = (text_search.fold(first_name), text_search.fold(last_name))
  match order {
    :last_name if last != "" => (last, first)
    :last_name | :first_name => (first, last)
    :as_listed => ("", "")
  }
}

// The order as a register has it, kept apart from `sort_key` so that it checks that too. The marks
// after a name count only between names that are otherwise the same.
fn may_follow(earlier: Child, later: Child, order: NameOrder) -> Bool {
  if unmarked(earlier) != unmarked(later) {
    return is_in_order(unmarked(earlier), unmarked(later), order)
  }

  is_in_order(with_marks(earlier), with_marks(later), order)
}

fn with_marks(child: Child) -> (Text, Text) {
  (text_search.fold(child.first.plain), text_search.fold(child.last.plain))
}

fn unmarked(child: Child) -> (Text, Text) {
  (first, last) = (cut_at_marks(child.first.plain).0, cut_at_marks(child.last.plain).0)
  (text_search.fold(first), text_search.fold(last))
}

// A child who has only one name is filed under it.
fn is_in_order(earlier: (Text, Text), later: (Text, Text), order: NameOrder) -> Bool {
  ((first, last), (next_first, next_last)) = (earlier, later)
  match order {
    :as_listed => true
    :first_name => first < next_first or (first == next_first and last <= next_last)
    :last_name => {
      filed = if last == "" { (first, last) } else { (last, first) }
      next_filed = if next_last == "" { (next_first, next_last) } else { (next_last, next_first) }
      filed <= next_filed
    }
  }
}
