// The folders that one answer leaves out.
import ./folder_names
import ./patterns { Patterns }
import ./reports { shown_path }
import ./tree { Tree }
import ./volume { FolderId }

pub type BadSkip = outside(name: Text, top_path: Text) | hides_subject(path: Text)

pub fn BadSkip.message(self) -> Text {
  match self {
    :outside(name, top_path) => "--skip {shown_path(name)} isn't a path inside {top_path}"
    :hides_subject(path) =>
      "can't skip \"{shown_path(path)}\": it's the folder that's asked about, or is above it"
  }
}

pub type Skips { patterns: Patterns }

// Each name is written as a budget's folder is.
pub fn Skips.read(top_path: Str, names: [Text]) -> Skips {
  var paths = List<Text>()
  for name in names {
    path = folder_names.relative_to(top_path, name) else fail BadSkip.outside(name, top_path)
    if path.is_empty() { fail BadSkip.hides_subject(path) }
    paths.push(path)
  }

  Skips { patterns: Patterns.new(paths) }
}

// The outermost folders that they fit inside `subject`.
pub fn Skips.folders_in(self, tree: Tree, subject: FolderId) -> Set<FolderId> {
  fitting = @patterns.paths_in(tree).map(path => tree.find(path) else panic("it was just found"))
  outermost_inside(tree, Set.of(fitting), subject)
}

fn outermost_inside(tree: Tree, fitting: Set<FolderId>, subject: FolderId) -> Set<FolderId> {
  if tree.enclosing([subject]).first_where(folder => fitting.has(folder)) is some(folder) {
    fail BadSkip.hides_subject(tree.last_path(folder))
  }

  fitting.filter(folder => {
    tree.parent(folder) is some(parent) and tree.is_shown(parent, subject, fitting)
  })
}
