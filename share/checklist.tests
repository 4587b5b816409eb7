import ./examples { checklist_after, monday }

test "the undo list has the started steps, latest first, whether or not they've finished" {
  expect checklist_after([]).undo_list().is_empty()
  checklist = checklist_after([
    Span { started_at: monday(9, 0), finished_at: monday(9, 30) },
    Span { started_at: monday(9, 30) },
  ])
  expect checklist.undo_list().map(step => step.id) == ["Copy", "Freeze"]
}

test "each step that starts brings the turning point forward by its undo minutes" {
  turning_points = [0, 1, 2, 3, 4].map(count => {
    checklist_after(List.filled(count, Span { started_at: monday(9, 0) }))
      .turning_point(monday(13, 0))
  })

  expect turning_points
    == [monday(13, 0), monday(12, 50), monday(12, 10), monday(11, 20), monday(11, 15)]
}

test "a retreat is over when the last undo job has finished" {
  var checklist = checklist_after([])
  expect checklist.phase() is :planning
  checklist.work.push(Work { step_id: "Freeze", started_at: monday(9, 0) })
  expect checklist.phase() is :under_way
  checklist.outcome = :retreat(monday(9, 5))
  expect checklist.phase() is :retreating
  checklist.undoing.push(Span { started_at: monday(9, 6) })
  expect checklist.phase() is :retreating
  checklist.undoing[0].finished_at = monday(9, 16)
  expect checklist.phase() is :rolled_back
}
