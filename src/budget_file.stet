// A file with one FOLDER=SIZE on each line.
import error
import io
import ./amounts { Allowance }
import ./folder_names
import ./rules { Rule }

table Problem | message: LogLine {
  not_utf8    | "isn't UTF-8"
  not_budget  | "must be a folder and a size above 0, such as builds=500G"
  not_in_tree | "isn't a path inside the tree"
}

data BadLine { number: Int, problem: Problem }

// A failure names the file, and any first bad line.
pub fn read(file: Path, top_path: Str) -> List<Rule> {
  contents = io.read(file)
  parse(contents, top_path) catch BadLine { number, problem } {
    fail error.other("line {number} of {file} {problem.message}")
  }
}

fn parse(contents: [u8], top_path: Str) -> List<Rule> {
  var found = List<Rule>(), number = 0
  for whole_line in (contents.strip_prefix("\u{feff}") else contents).split('\n') {
    number += 1
    line = whole_line.trim()
    if line.is_empty() or line.starts_with("#") { continue }
    text = line.utf8() else fail BadLine { number, problem: :not_utf8 }
    Allowance { folder, limit } = Allowance.read(text)
      else fail BadLine { number, problem: :not_budget }
    path = folder_names.relative_to(top_path, folder)
      else fail BadLine { number, problem: :not_in_tree }
    found.push(Rule { folder: path, limit: limit.bytes })
  }

  found
}

expect parse("\u{feff}# a=1K\n\n \t\r\n /work/a/*/=1K \r\n./#b=2K", "/work")
  == [Rule { folder: "a/*", limit: 1024 }, Rule { folder: "#b", limit: 2048 }]

expect parse(each("", "# nothing\n"), "/work").is_empty()
expect parse("a=1M\n\nb=lots\nc", "/work") fails BadLine { number: 3, problem: :not_budget }
expect parse(each("../x=1G", "/x=1G"), "/work") fails BadLine { number: 1, problem: :not_in_tree }
expect parse(['#', 0xff, '\n', 0xff, '=', '1'], "/") fails BadLine { number: 2, problem: :not_utf8 }
