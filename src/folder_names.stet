// Folders as an administrator names them.

// Returns the path within the tree, such as a/b, or "" for the top. `name` is either relative to
// the top, or absolute. Returns none if it's outside the tree, or has a `..` in it.
pub fn relative_to(top_path: Str, name: Str) -> Text? {
  parts = names_in(name)
  prefix = if name.starts_with("/") { names_in(top_path) } else { [] }
  if parts.has("..") or parts.first_items(prefix.size) != prefix { return none }
  parts[prefix.size..].join("/")
}

pub fn joined(path: Str, name: Str) -> Text {
  if path.is_empty() { name } else { "{path}/{name}" }
}

fn names_in(path: Str) -> List<Str> { path.split('/').filter(name => name != "" and name != ".") }

expect relative_to("/work", each("a/b", "./a//b/", "/work/a/b")) == "a/b"
expect relative_to("/work", each(".", "/work/")) == "" and relative_to("/", "/a") == "a"
expect relative_to("/work", each("/", "/workshop/a", "../a")) is none
