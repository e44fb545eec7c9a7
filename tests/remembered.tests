// The failed releases that the pump remembers after they've lost their slots.

import /pump { begin_download, finish_download }
import /src/flash { Cut }
import ./helpers {
  begin, boot, choice, damaged, fetch, fetch_faulty, fetch_silent, refused, release, slots, starts,
  v1, v1_proven, v2, v3, v4, v5,
}

test "two bad releases that are offered in turn get one trial each" {
  var flash = v1_proven(), accepted = List<Int>()
  for offer in 0..20 {
    image = if offer % 2 == 0 { v2 } else { v3 }
    if refused(flash).has(image) { continue }
    accepted.push(offer)
    fetch_silent(edit flash, image)
  }

  expect accepted == [0, 1]
}

test "two failed releases are remembered besides the slots, and a third pushes out the oldest" {
  var flash = v1_proven()
  for image in [v2, v3, v4] { fetch_faulty(edit flash, image) }
  expect refused(flash) == [v2, v3, v4]
  fetch_faulty(edit flash, v5)
  expect refused(flash) == [v3, v4, v5]
}

test "the lowest and highest ids are remembered like any other" {
  var flash = v1_proven()
  (lowest, highest) = (u64(0), u64.max_value())
  for image in [lowest, highest, v2] {
    fetch_faulty(edit flash, image)
    expect boot(edit flash, slots(v1, image)).slot == :a
  }

  for image in [lowest, highest, v2] {
    expect begin_download(flash.bytes, slots(v1, v2), :a, release(image)) fails :image_abandoned
  }

  fetch(edit flash, v3)
  expect begin_download(flash.bytes, slots(v1, v3), :a, release(lowest)).slot == :b
  for image in [highest, v2] {
    expect begin_download(flash.bytes, slots(v1, v3), :a, release(image)) fails :image_abandoned
  }
}

test "a remembered release isn't started if it arrives by cable, and its slot can be spared" {
  var flash = v1_proven()
  for image in [v2, v3] { fetch_silent(edit flash, image) }
  expect boot(edit flash, slots(v1, v2)).slot == :a

  expect boot(edit flash, slots(damaged, v2)) == choice(none, :only_abandoned)
  expect begin_download(flash.bytes, slots(damaged, v2), :a, release(v4)).slot == :b
}

test "a failed release is still refused when a technician's image takes its slot" {
  var flash = v1_proven()
  fetch_faulty(edit flash, v2)
  expect boot(edit flash, slots(damaged, v3)).reason == :unknown_image
  expect refused(flash) == [v2]
}

test "a failed copy of proven firmware isn't remembered, and pushes nothing out" {
  var flash = v1_proven()
  for image in [v2, v3, v1] { fetch_faulty(edit flash, image) }
  fetch(edit flash, v4)
  expect refused(flash) == [v2, v3]
  expect begin_download(flash.bytes, slots(v1, v4), :a, release(v1)).slot == :b
}

test "a remembered release stays abandoned if it's pushed out while a slot holds it" {
  var flash = v1_proven()
  for image in [v2, v3, v4] { fetch_faulty(edit flash, image) }
  expect starts(edit flash, slots(v2, v5)) == [:b, :b, :b, :b, :b]
  expect refused(flash) == [v2, v3, v4, v5]
}

test "a cut in the write that remembers a release loses no failure" (cut: Cut) {
  var flash = v1_proven()
  for image in [v2, v3] { fetch_faulty(edit flash, image) }
  for _ in 0..each(1, 2) { _ = begin(edit flash, slots(v1, v3), :a, release(v4)) }
  flash.apply(finish_download(flash.bytes, slots(v1, v4), v4).write else panic("no write"), cut)
  expect refused(flash) == [v2, v3]
}
