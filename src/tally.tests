import ./report

// An insert whose image, difference, moves and record take 900, 50, 30 and 10 bytes.
fn Tally.add_insert(edit self, logged: Method, verdict: Verdict, is_faulty: Bool) {
  trials = Method.all.map(method => Trial {
    method,
    size: [900, 50, 30, 10][Int(method)],
    verdict: if method is :operation { verdict } else { :matches },
  })

  description = List.filled(trials[Int(logged)].size, u8(0))
  record = Record { number: 4, generation: @changes(), method: logged, description, checksum: 0 }
  @add(Outcome { kind: :insert, is_faulty, needed_image: logged is :image, record, trials })
}

test "totals, worked by hand" {
  var tally = Tally {}
  tally.add_insert(:image, :matches, true)
  tally.add_insert(:operation, :matches, true)
  tally.add_insert(:moves, :differs(12), true)
  tally.add_insert(:moves, :refused, true)

  expect tally.required_images == Amount { records: 1, bytes: 900 }
  expect tally.by_method == [
    MethodTotals { matched: 3, bytes_alone: 2700 },
    MethodTotals { matched: 3, bytes_alone: 150 },
    MethodTotals { matched: 3, logged: Amount { records: 2, bytes: 60 }, bytes_alone: 90 },
    MethodTotals { matched: 1, logged: Amount { records: 1, bytes: 10 }, bytes_alone: 1810 },
  ]

  first_mismatch = Mismatch {
    kind: :insert,
    method: :operation,
    number: 4,
    generation: 2,
    verdict: :differs(12),
  }

  expect tally.by_operation[Int(OperationKind.insert)]
    == OperationTotals { changes: 4, mismatches: 2, first_mismatch }
  expect tally.unplanned_mismatches == 0
}

test "a mismatch with no planted fault is counted apart, even if an image had to be logged" {
  var tally = Tally {}
  tally.add_insert(each(:image, :moves), :differs(12), false)
  expect tally.unplanned_mismatches == 1
}

test "each description that mismatches is named, and an operation's record by its operation" {
  verdicts: List<Verdict> = [:matches, :differs(7), :refused, :differs(1234)]
  trials = Method.all.map(method => Trial { method, size: 1, verdict: verdicts[Int(method)] })
  record = Record { number: 4, generation: 9, method: :image, description: [], checksum: 0 }
  outcome = Outcome { kind: :insert, is_faulty: false, needed_image: true, record, trials }
  expect outcome.mismatches().map(found => report.mismatch_in_line(1000, found)) == [
    "line 1000: difference mismatched at page 4, generation 9, byte 7\n",
    "line 1000: moves mismatched at page 4, generation 9, replay failed\n",
    "line 1000: insert mismatched at page 4, generation 9, byte 1234\n",
  ]
}
