import /tests/helpers { expect_item_bytes }

fn expect_numbered_like_a_set(texts: [Text]) {
  var labels = Labels.new(), model = Set<Text>()
  for text in texts {
    expect labels.find(text) == model.position(text)
    if model.add(text) { labels.push(text) }
  }

  if each(false, true) { labels = Labels.of(model.keys().map(text => text[..])) }
  expect labels.texts == model.keys()
  expect labels.find_all(texts + ["other"]) == (texts + ["other"]).map(text => model.position(text))
  for text in texts {
    expect labels.find(text) == model.position(text)
    expect labels.find_short(text) == if text.size <= 20 { model.position(text) } else { none }
  }
}

test "labels are numbered as a Set would number them" (texts: List<Text>) {
  expect_numbered_like_a_set(texts + texts)
}

test "labels that differ in one byte, or only in length, are told apart" {
  var texts = List<Text>()
  for filler in ["a", "\0"] {
    for size in 0..=36 {
      texts.push(filler.repeat(size))
      for at in 0..size {
        texts.push("{filler.repeat(at)}b{filler.repeat(size - at - 1)}")
      }
    }
  }

  expect_numbered_like_a_set(texts)
}

test "long labels with the same stamp are told apart" {
  var labels = Labels.new()
  labels.push("manufacture of basic metals")
  labels.texts[0] = "manufacture of basic drugs"
  expect labels.find("manufacture of basic metals") is none
}

// If they weren't, labels with the same ending would all be searched one after another.
test "long labels that differ in any one byte have different stamps" {
  size = each(21..=40)
  stamps = List.filled_by(size, at => stamp_of("{"a".repeat(at)}b{"a".repeat(size - at - 1)}"))
  expect Set.of(stamps.map(stamp => (stamp.first, stamp.second))).size == size
}

test "there's always a vacant slot, which ends a search" (count: u32) {
  for slots in [slots_for(count), fewest_slots(count)] {
    expect slots > count and slots.is_power_of_two()
  }
}

test "slots and stamps are counted at their real sizes" {
  expect_item_bytes(slot_bytes, () => vacant)
  expect_item_bytes(stamp_bytes, () => vacant.stamp)
}
