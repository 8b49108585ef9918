import ./terms { Percents }

// A quarter of the fee is billed at first, and another with the sketch.
fn commissioned(fee: Amount) -> Bill {
  billed_percent = Percents { commissioned: 25, sketch_approved: 25, final_approved: 50 }
  canceled_percent = Percents { commissioned: 10, sketch_approved: 60, final_approved: 100 }
  Bill.open(Terms { fee, billed_percent, canceled_percent }, Day(1))
}

fn Bill.due_dates(self) -> List<Int?> { @lines.map(line => line.due_on.map(due_on => Int(due_on))) }

test "each stage is billed as it's approved, and permissions with the final" {
  var bill = commissioned(1000)
  bill.add_permission(7, 300, Day(1))
  expect bill.lines.map(line => line.amount) == [250, 250, 500, 300]
  expect bill.due_dates() == [1, none, none, none]

  bill.approve(:sketch_approved, Day(2))
  expect bill.due_dates() == [1, 2, none, none]

  bill.approve(:final_approved, Day(3))
  bill.add_permission(8, 50, Day(4))
  expect bill.due_dates() == [1, 2, 3, 3, 4]
}

test "a stage can't be skipped or approved twice" {
  var bill = commissioned(1000)
  expect bill.approve(:final_approved, Day(2)) fails :out_of_order
  bill.approve(:sketch_approved, Day(2))
  expect bill.approve(:sketch_approved, Day(3)) fails :out_of_order
}

test "a license alone is billed at once, and has nothing to approve" {
  var bill = Bill.open(none, Day(1))
  bill.add_permission(7, 300, Day(1))
  expect bill.due_dates() == [1]
  expect bill.approve(:sketch_approved, Day(2)) fails :not_commissioned
}

expect commissioned(0.03).lines.map(line => line.amount) == [0.01, 0.01, 0.01]

fn Bill.charges(self) -> List<Total> { @lines.map(line => line.charge()) }

test "canceling bills the part of the share that the stages haven't" {
  var bill = commissioned(1000)
  bill.add_permission(7, 300, Day(1))
  bill.approve(:sketch_approved, Day(2))
  bill.cancel([], Day(3), Day(4))
  expect bill.charges() == [250, 250, 0, 0, 100]
  expect bill.due_dates() == [1, 2, none, none, 4]
  expect bill.cancel([], Day(3), Day(4)) fails :canceled
  expect bill.approve(:final_approved, Day(5)) fails :canceled
  expect bill.add_permission(8, 1, Day(5)) fails :canceled
}

test "canceling credits what was billed beyond the share, and owes back what was paid" {
  var bill = commissioned(1000)
  bill.receive(0, 180)
  bill.cancel([], Day(3), Day(4))
  expect bill.charges() == [100, 0, 0] and bill.refund_due == 80

  bill.take_back(0, 180)
  expect bill.lines[0].owed() == 100 and bill.refund_due == 0
}

// A permission on line 4, which starts on that day.
fn Bill.permission_from(self, starts_on: Day) -> PermissionLine {
  PermissionLine {
    bill_id: 1,
    number: 4,
    scope: Scope { ..scope.cover("GB", "2090-01-01", "2094-12-31"), starts_on },
    is_exclusive: false,
    was_in_use: false,
    line: @lines[3],
  }
}

test "what was paid for a permission goes toward the share" {
  var bill = commissioned(1000)
  bill.add_permission(7, 300, Day(1))
  bill.approve(:sketch_approved, Day(2))
  bill.approve(:final_approved, Day(3))
  bill.receive(3, 300)
  expect bill.cancel([bill.permission_from(Day(3))], Day(3), Day(4)) fails :in_use
  bill.cancel([bill.permission_from(Day(4))], Day(3), Day(4))
  expect bill.lines.map(line => line.paid) == [250, 50, 0, 0]
}
