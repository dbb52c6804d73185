import crc
import ./samples { performed, sample_leaf, sample_operation }

fn record_of(operation: Operation) -> List<u8> {
  var record = List<u8>()
  describe(operation, edit record)
  record
}

test "records, worked by hand" {
  expect record_of(:insert(3, Cell { key: "k", value: "vw" })) == [1, 3, 1, 'k', 2, 'v', 'w']
  expect record_of(:remove(200)) == [2, 0xc8, 1]
  expect record_of(:compact) == [4]
}

test "each operation's record replays to the page that the operation makes" {
  operation = sample_operation(each(OperationKind.all))
  var page = sample_leaf()
  replay(record_of(operation), edit page)
  expect page == performed(operation, sample_leaf()) and page != sample_leaf()
}

test "a record that's cut short, too long or of an unknown operation is refused" {
  var page = sample_leaf()
  record = record_of(sample_operation(:insert))
  for size in 0..record.size { expect replay(record[..size], edit page) fails _ }
  expect replay(record + [0], edit page) fails Malformed {}
  expect replay([99], edit page) fails Malformed {}
}

// The checksum of a sample record, and of the page that it replays to.
fn fingerprint(kind: OperationKind, is_faulty: Bool) -> u32 {
  var record = List<u8>(), page = sample_leaf()
  describe(sample_operation(kind), edit record, is_faulty)
  replay(record, edit page)
  crc.crc32c(crc.crc32c(0, record), page)
}

// These are from the first build. A record on disk has to replay to the same bytes in every later
// one, even if it's faulty, so an operation that's to make other bytes needs a new code.
test fingerprint {
  :format, false    => 0x9878_a88e
  :format, true     => 0x43bc_2e4b
  :insert, false    => 0xa69f_5349
  :insert, true     => 0x41b6_1376
  :remove, false    => 0xa5f2_8118
  :remove, true     => 0x5fba_5e72
  :overwrite, false => 0x4838_ca18
  :overwrite, true  => 0x1fb2_0269
  :compact, false   => 0x2aa2_00a7
  :compact, true    => 0xe04a_93c1
  :truncate, false  => 0x4587_3eb8
  :truncate, true   => 0x7361_edcb
  :append, false    => 0xe23e_46a3
  :append, true     => 0x38e5_0fc6
  :link, false      => 0x196f_020d
  :link, true       => 0x5cc2_9555
}
