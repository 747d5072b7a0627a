test "a fault comes back alone, then among others, and then is done with" {
  var practice = Practice()
  practice.note_fault(:idler)
  expect practice.next_order(:rings) == Order.alone(:idler)
  practice.note_success(:alone(:idler))
  expect practice.next_order(:rings) == Order.among(:idler, :rings)
  practice.note_success(:among(:idler, :rings))
  expect practice.next_order(:rings) is none
}

test "a second fault goes first, and the first isn't forgotten" {
  var practice = Practice()
  practice.note_fault(:idler)
  practice.note_success(:alone(:idler))
  practice.note_fault(:sun_held)
  expect practice.next_order(:planets) == Order.alone(:sun_held)
  practice.note_success(:alone(:sun_held))
  practice.note_success(:among(:sun_held, :planets))
  expect practice.next_order(:planets) == Order.among(:idler, :planets)
}

test "a fault that's made again is due alone again" {
  var practice = Practice()
  practice.note_fault(:idler)
  practice.note_success(:alone(:idler))
  practice.note_fault(:idler)
  expect practice.alone == [Arrangement.idler] and practice.among.is_empty()
}
