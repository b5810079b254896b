import ./calendar { nights }
import ./narration
import ./testing/dice { made_night }
import ./testing/edits { edits_between, use_at }
import ./testing/plans { long_night, sleepless_night }

fn after(number: Int, edits: [Edit]) -> Plan {
  var plan = nights[number - 1].plan()
  for change in edits { plan = edited(plan, change) }
  plan
}

test "any of the nights can be turned into any other" {
  goals = nights.map(night => night.plan()) + [long_night(ada_on: 6), sleepless_night()]
  for index, night in nights {
    for goal in goals {
      expect after(index + 1, edits_between(night.plan(), goal)) == goal
    }
  }
}

test "any generated night can be turned into another" {
  seed = each(0..100)
  var plan = made_night(seed).plan()
  goal = made_night(seed + 1).plan()
  for change in edits_between(plan, goal) { plan = edited(plan, change) }
  expect plan == goal
}

test "a hazard moves to a new square, and is removed from its own" {
  tool = each(Tool.pip, Tool.cat, Tool.gap, Tool.spring)
  (here, there) = (use_at(tool, 1, :toes), use_at(tool, 2, :toes))
  expect after(1, [here, there]) == after(1, [there]) and after(1, [there]) != after(1, [])
  expect after(1, [here, here]) == after(1, [])
}

test "an edge drops the folds that it passes, and pushes the other edge along" {
  knees = after(28, [use_at(:left_edge, 3, :knees)]).start.stripes[1]
  expect (knees.left, knees.right, knees.folds) == (3, 4, [3])
  for (tool, column) in [(Tool.left_edge, 4), (Tool.left_edge, 6), (Tool.right_edge, -1)] {
    expect after(28, [use_at(tool, column, :knees)]).start.stripes[1].total() == 1
  }
}

test "winding against a wrap takes it off" {
  expect after(1, [use_at(:wrap_right, 0, :toes)]) == after(1, [use_at(:unwrap, 0, :toes)])
}

test "an edit that the editor refuses gives its reason" {
  (change, reason) = each(
    (Edit.widen(-1), "A bed is 5 to 9 squares wide."),
    (use_at(:ada, -1), "Ada has to be on the bed."),
    (use_at(:gap, 0), "The gap can't be in the first or last column."),
    (use_at(:cat, 2), "Choose a square below the pillows."),
    (use_at(:fold, 2, :chest), "There's no cloth there to fold."),
    (use_at(:unfold, 1, :chest), "There's no fold there."),
    (use_at(:wrap_left, 1, :chest), "Neither sleeper lies there."),
    (use_at(:unwrap, 4, :chest), "There's no wrap there."),
  )
  _ = after(1, [change]) catch refusal {
    expect narration.of_refusal(refusal) == reason
    return
  }

  expect false
}

test "a bed isn't narrowed from under anyone" {
  expect after(9, [:widen(-1)]) fails Refusal.flawed(:off_the_bed(:otto))
}
