// What passes over the watcher's socket: a request as one line of JSON, and then its reply.
import json { Json }
import ./reports { Units }

// A `folder` is as the administrator wrote it. With no `last_ms`, growth is for the whole window.
pub type Question =
  | totals(folder: Text, depth: Size)
  | growth(folder: Text, last_ms: Size?)
  | budgets
  | check
  | rescan
  | reload
  // It's a case of its own so that an older watcher refuses it, and still answers the rest.
  | skipping(folders: List<Text>, Question)

pub fn Question.without(take self, folders: [Text]) -> Question {
  if folders.is_empty() { self } else { :skipping(folders, self) }
}

// The watcher takes up to `wait_ms` to catch up before it answers.
pub data Request { question: Question, units: Units, wait_ms: Size }

// Each warning is a reason why the answer may be stale or incomplete.
pub type Reply =
  | report(text: Text, warnings: List<Text>)
  | refused(reason: Text, warnings: List<Text>)

pub fn Reply.warnings(self) -> [Text] {
  match self {
    :report(_, warnings) | :refused(_, warnings) => warnings
  }
}

pub Request is Json
pub Reply is Json
