const first_load: List<Place> = [:left, :right, :aside]

test "a tilt clears the coins that were aside, and halves the doubt about the others" {
  left = after(at_start(3), first_load, :left_down)
  expect left == [:maybe_heavy, :maybe_light, :genuine] and count(left) == 2
}

test "level pans clear the coins that were on them" {
  left = after(at_start(3), first_load, :level)
  expect left == [:genuine, :genuine, :heavy_or_light] and count(left) == 2
}

test "narrowing step by step agrees with reading the whole record" (
  steps: List<([Place; 4], Tilt)>,
) {
  var stepped = at_start(4), record = List<Weighing>()
  for (load, tilt) in steps {
    stepped = after(stepped, load, tilt)
    record.push(Weighing { load: copy load[..], tilt })
    expect stepped == surviving(4, record)
  }
}
