// What the fields that pick a book have in common.

// A list that drops down from a field has no more books than this.
pub const most_matches = 40

pub view Match(title: Str, author: Str) {
  <span>{title} " " <small class="muted">{author}</small></span>
}
