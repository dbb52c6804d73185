import ./samples { performed, sample_leaf, sample_operation }

fn record_of(operation: Operation) -> List<u8> {
  var record = List<u8>()
  describe(operation, edit record)
  record
}

test "records, worked by hand" {
  expect record_of(:insert(3, Cell { key: "k", value: "vw" })) == [1, 3, 1, 'k', 2, 'v', 'w']
  expect record_of(:remove(200)) == [2, 0xc8, 1]
  expect record_of(:compact) == [4]
}

test "each operation's record replays to the page that the operation makes" {
  operation = sample_operation(each(OperationKind.all))
  var page = sample_leaf()
  replay(record_of(operation), edit page)
  expect page == performed(operation, sample_leaf()) and page != sample_leaf()
}

test "a record that's cut short, too long or of an unknown operation is refused" {
  var page = sample_leaf()
  record = record_of(sample_operation(:insert))
  for size in 0..record.size { expect replay(record[..size], edit page) fails _ }
  expect replay(record + [0], edit page) fails Malformed {}
  expect replay([99], edit page) fails Malformed {}
}
