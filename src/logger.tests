import ./samples { Scribble, sample_leaf, scribbled }

type FewPages = u32 where 1 <= it <= 3

// Changes a page whose version on disk is the sample leaf, at generation 5.
fn scribble_on(edit logger: Logger, number: PageNumber, scribbles: [Scribble]) {
  before = copy (logger.changed.get(number) else Version { generation: 5, page: sample_leaf() })
  _ = logger.log(number, before, scribbled(before.page, scribbles), [])
}

// The records of three changes to one page.
fn three_records() -> List<Record> {
  var logger = Logger.new()
  for i in 1..=3 { scribble_on(edit logger, 1, [:set(1000 + i, 7)]) }
  logger.pending
}

test "only a page's first change carries an image" {
  expect three_records().map(record => (record.generation, record.method))
    == [(5, :image), (6, :difference), (7, :difference)]
}

test "recovery rebuilds every page from the encoded records alone" (
  changes: List<(FewPages, Scribble)>,
) {
  var logger = Logger.new(), recovered = Logger.new()
  for (number, scribble) in changes { scribble_on(edit logger, number, [scribble]) }
  commit = decode_commit(logger.take_commit().encode()) else panic("it doesn't decode")
  for record in commit.records { recovered.recover(record) }
  expect recovered.changed == logger.changed
}

test "a record that's repeated, or comes too soon, is refused" {
  records = three_records()
  var logger = Logger.new()
  expect logger.recover(records[1]) fails :no_image
  logger.recover(records[0])
  expect logger.recover(records[0]) fails :wrong_generation
  expect logger.recover(records[2]) fails :wrong_generation
  logger.recover(records[1])
  expect logger.recover(records[1]) fails :wrong_generation
}

test "a record that no longer replays as it did is refused" {
  records = three_records()
  var logger = Logger.new()
  logger.recover(records[0])
  expect logger.recover(Record { ..records[1], description: [] }) fails :wrong_result
  expect logger.recover(Record { ..records[1], description: [0x80] }) fails :wrong_result
}
