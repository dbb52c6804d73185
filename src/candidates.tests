import ./operations { Operation, OperationKind }
import ./page { blank_page }
import ./samples { Scribble, performed, sample_leaf, sample_operation, scribbled }

// Chooses for a change to the sample leaf that `operation` claims to have made.
fn choice_for(operation: Operation, after: Page, needs_image: Bool = false) -> Choice {
  var record = List<u8>()
  operations.describe(operation, edit record)
  before = sample_leaf()
  choose(Change { before, after, operation_record: record }, needs_image)
}

fn method_for(operation: Operation) -> Method {
  choice_for(operation, performed(operation, sample_leaf())).method
}

test "each method wins where it's the smallest" {
  expect method_for(sample_operation(:insert)) == :operation

  var value = [u8('o'); 300]
  value[100] = '!'
  expect method_for(:overwrite(0, value)) == :difference
  expect choice_for(:compact, scribbled(sample_leaf(), [:move(3000, 100, 500)])).method == :moves
  expect choice_for(:compact, blank_page).method == :image
}

test "a record that misses one byte loses, however small it is" {
  var after = performed(:compact, sample_leaf())
  after[1234] ^= 1
  choice = choice_for(:compact, after)
  expect choice.method == :moves
  expect choice.trials[3] == Trial { method: :operation, size: 1, verdict: :differs(1234) }
}

test "a record that can't be replayed loses" {
  choice = choice_for(:remove(99), performed(:remove(2), sample_leaf()))
  expect choice.trials[3].verdict == :refused and choice.method != :operation
}

test "the smallest match is chosen, unless an image is needed" (
  kind: OperationKind,
  scribbles: List<Scribble>,
  needs_image: Bool,
) {
  after = scribbled(performed(sample_operation(kind), sample_leaf()), scribbles)
  choice = choice_for(sample_operation(kind), after, needs_image)
  expect choice.trials.map(trial => trial.method) == Method.all

  matching = choice.trials.filter(trial => trial.verdict is :matches)
  expect matching.size
    == if after == performed(sample_operation(kind), sample_leaf()) { 4 } else { 3 }
  smallest = matching.min_by(trial => trial.size) else panic("nothing matches")
  expect choice.method == if needs_image { :image } else { smallest.method }
}
