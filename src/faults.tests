import ./candidates { Change, Choice }
import ./node { Cell, Header }
import ./page { blank_page }
import ./samples { performed, sample_leaf, sample_operation }

fn choice_for(operation: Operation, before: Page) -> Choice {
  var record = List<u8>()
  operations.describe(operation, edit record, is_faulty: true)
  after = performed(operation, before)
  candidates.choose(Change { before, after, operation_record: record }, false)
}

test "each fault is caught, and another description is logged" {
  choice = choice_for(sample_operation(each(OperationKind.all)), sample_leaf())
  expect choice.trials[3].verdict is :differs(_) and choice.method != :operation
}

test "a faulty operation's record matches where its mistake doesn't show" {
  cell = Cell { key: "z", value: "last" }
  expect choice_for(:insert(41, cell), sample_leaf()).method == :operation
  expect choice_for(:format(Header { kind: :leaf }, [cell]), blank_page).method == :operation
  expect choice_for(:link(255), sample_leaf()).trials[3].verdict == :matches
}

test "some faults leave the same cells, and are caught by their bytes alone" {
  operation = sample_operation(each(:format, :remove, :compact, :append))
  var page = sample_leaf()
  replay(operation, edit page)
  right = performed(operation, sample_leaf())
  expect node.cells(page) == node.cells(right) and page != right
}
