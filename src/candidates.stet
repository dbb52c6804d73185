// Describes a change in every way, replays each description, and picks the one to log.

import bytes { Bytes }
import ./difference
import ./image
import ./moves
import ./operations
import ./page { Page }

// A tie goes to the earlier method, whose replay is simpler. Logs on disk hold the codes.
pub table Method | code: u8 {
  image          | 0
  difference     | 1
  moves          | 2
  operation      | 3
}

pub Method is Bytes {
  fn written_as(self) -> u8 { @code }
}

// `operation_record` is the operation's own account of the change, which may be wrong.
pub data Change { before: read Page, after: read Page, operation_record: [u8] }

// How a description fared in replay. `differs` has the offset of the first wrong byte.
pub type Verdict = matches | differs(at: Size) | refused

pub data Trial { method: Method, size: Size, verdict: Verdict }

// The description to log, and a trial for each method, in their order.
pub data Choice { method: Method, description: List<u8>, trials: List<Trial> }

// Both the logger's trials and recovery replay through this function.
pub fn replay(method: Method, description: [u8], before: Page) -> Page? {
  claim never panics
  claim terminates

  var page = before
  match method {
    :image => return image.replay(description)
    :difference => difference.replay(description, edit page) catch _ { return none }
    :moves => return moves.replay(description, before) catch _ { none }
    :operation => operations.replay(description, edit page) catch _ { return none }
  }

  page
}

pub fn choose(change: Change, needs_image: Bool) -> Choice {
  claim replay(result.method, result.description, change.before) == change.after
  claim if needs_image { result.method == :image }
  claim if not needs_image {
    every method: Method {
      other = describe(method, change)
      if replay(method, other, change.before) == change.after {
        result.description.size <= other.size
      }
    }
  }

  // Every method is tried, and its trial tells the truth.
  claim result.trials.size == Method.all.size and every method: Method {
    trial = result.trials[Int(method)]
    is_right = replay(method, describe(method, change), change.before) == change.after
    trial.method == method and (trial.verdict is :matches) == is_right
  }

  // An image always matches, so there's always something to log. The others are tried even when
  // they can't win, so that a faulty operation is reported wherever it goes wrong.
  var choice = Choice { method: :image, description: describe(:image, change), trials: [] }
  choice.trials.push(try_out(:image, choice.description, change))
  consider(edit choice, :difference, change, needs_image)
  consider(edit choice, :moves, change, needs_image)
  consider(edit choice, :operation, change, needs_image)
  choice
}

fn consider(edit choice: Choice, method: Method, change: Change, needs_image: Bool) {
  description = describe(method, change)
  trial = try_out(method, description, change)
  if trial.verdict is :matches and not needs_image and description.size < choice.description.size {
    choice.method = method
    choice.description = description
  }

  choice.trials.push(trial)
}

fn describe(method: Method, change: Change) -> List<u8> {
  match method {
    :image => image.describe(change.after)
    :difference => difference.describe(change.before, change.after)
    :moves => moves.describe(change.before, change.after)
    :operation => copy change.operation_record
  }
}

fn try_out(method: Method, description: [u8], change: Change) -> Trial {
  claim result.method == method
  claim (result.verdict is :matches) == (replay(method, description, change.before) == change.after)

  verdict: Verdict = match replay(method, description, change.before) {
    none => :refused
    some(page) if page == change.after => :matches
    some(page) => :differs(page.common_prefix(change.after).size)
  }

  Trial { method, size: description.size, verdict }
}
