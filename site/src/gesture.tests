const finger = PointerEvent { touch: true, id: 1 }

fn after(press: PointerEvent, moves: [(F64, F64)]) -> Gesture {
  var gesture = Gesture(press)
  for (x, y) in moves {
    gesture = gesture.after_move(PointerEvent { ..press, client_x: x, client_y: y })
  }

  gesture
}

test "a finger or a pen is taken for the way that it first clearly goes, whatever the browser does" {
  press = each(finger, PointerEvent { pen: true })
  expect after(press, [(15.0, 0.0), (0.0, -15.0), (40.0, 40.0)]) is :undecided(_)
  expect after(press, [(-20.0, 2.0), (-20.0, 200.0)]) is :direct
  expect after(press, [(2.0, -20.0), (200.0, -20.0)]) is :scroll
}

test "a mouse acts at once, and a second finger decides nothing for the first" {
  expect after(PointerEvent {}, [(0.0, 200.0)]) is :direct
  second = PointerEvent { ..finger, id: 2, client_x: 100.0 }
  expect Gesture(finger).after_move(second) is :undecided(_)
}
