// Reads the input of `apply`: lines of puts and deletes, and where to commit or take a checkpoint.

must only panic explicitly

import io
import ./line_format { Problem }
import ./tree { Request }

// Lines count from 1.
pub data NumberedRequest { line: Int, request: Request }

pub type Batch = List<NumberedRequest> where it.size > 0

pub type Action = commit(Batch) | checkpoint

pub data BadLine { line: Int, problem: Problem }

// Reads standard input if there's no file.
pub fn read(file: Path?) -> List<Action> { parse(io.reader_or_stdin(file).read_all()) }

fn parse(input: [u8]) -> List<Action> fails BadLine {
  var actions = List<Action>(), waiting = List<NumberedRequest>(), rest = input, line = 0
  while not rest.is_empty() {
    line += 1
    (text, some(after)) = rest.cut('\n') else fail BadLine { line, problem: :no_newline }
    rest = after
    parsed = line_format.parse(text) catch problem { fail BadLine { line, problem } }
    match take parsed {
      :request(request) => waiting.push(NumberedRequest { line, request })
      :commit => add_commit(edit actions, edit waiting)
      :checkpoint => {
        add_commit(edit actions, edit waiting)
        actions.push(:checkpoint)
      }
      :empty => {}
    }
  }

  add_commit(edit actions, edit waiting)
  actions
}

fn add_commit(edit actions: List<Action>, edit waiting: List<NumberedRequest>) {
  if not waiting.is_empty() { actions.push(:commit(replace(edit waiting, []))) }
}
