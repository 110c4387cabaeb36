// The folders that one answer leaves out.
import ./folder_names
import ./patterns { Patterns }
import ./reports { shown_path }
import ./tree { Tree }
import ./volume { FolderId }

pub type BadSkip = outside(name: Text, top_path: Text) | hides_subject

pub fn BadSkip.message(self) -> Text {
  match self {
    :outside(name, top_path) => "--skip {shown_path(name)} isn't a path inside {top_path}"
    :hides_subject => "can't skip the folder that's asked about, or one above it"
  }
}

pub type Skips { patterns: Patterns }

// Each name is written as a budget's folder is.
pub fn Skips.read(top_path: Str, names: [Text]) -> Skips {
  var paths = List<Text>()
  for name in names {
    path = folder_names.relative_to(top_path, name) else fail BadSkip.outside(name, top_path)
    if path.is_empty() { fail BadSkip.hides_subject }
    paths.push(path)
  }

  Skips { patterns: Patterns.new(paths) }
}

// The outermost folders that they fit inside `subject`.
pub fn Skips.folders_in(self, tree: Tree, subject: FolderId) -> Set<FolderId> {
  fitting = @patterns.paths_in(tree).map(path => tree.find(path) else panic("it was just found"))
  outermost_inside(tree, Set.of(fitting), subject)
}

// True if no other of these folders is on the way down from `subject` to this one.
spec fn is_outermost(
  tree: Tree,
  fitting: Set<FolderId>,
  subject: FolderId,
  folder: FolderId,
) -> Bool {
  tree.encloses(subject, folder) and every outer in fitting {
    outer == folder or not (tree.encloses(subject, outer) and tree.encloses(outer, folder))
  }
}

fn outermost_inside(tree: Tree, fitting: Set<FolderId>, subject: FolderId) -> Set<FolderId> {
  claim fails == any outer in fitting { tree.encloses(outer, subject) }

  // Just those inside the subject are skipped, and one inside another isn't counted again.
  claim if succeeds {
    every folder: FolderId {
      result.has(folder) == (fitting.has(folder) and is_outermost(tree, fitting, subject, folder))
    }
  }

  if tree.is_within_any(subject, fitting) { fail BadSkip.hides_subject }
  var skipped = Set<FolderId>()
  for folder in fitting {
    invariant every each: FolderId {
      skipped.has(each)
        == (fitting.has(each)
          and not _rest.has(each)
          and is_outermost(tree, fitting, subject, each))
    }

    parent = tree.parent(folder) else continue
    if tree.is_shown(parent, subject, fitting) { skipped.add(folder) }
  }

  skipped
}
