import random
import ./item_sizes { expect_item_bytes }

fn expect_numbered_like_a_set(texts: [Text]) {
  var labels = Labels.new(), model = Set<Text>()
  for text in texts {
    expect labels.find(text) == model.position(text)
    if model.add(text) { labels.push(text) }
  }

  if each(false, true) { labels = Labels.of(model.keys().map(text => text[..])) }
  expect labels.texts == model.keys()
  expect labels.find_all(texts + ["other"]) == (texts + ["other"]).map(text => model.position(text))
  for text in texts {
    expect labels.find(text) == model.position(text)
    expect labels.find_short(text) == if text.size <= 20 { model.position(text) } else { none }
  }
}

test "labels are numbered as a Set would number them" (texts: List<Text>) {
  expect_numbered_like_a_set(texts + texts)
}

test "labels that differ in one byte, or only in length, are told apart" {
  var texts = List<Text>()
  for filler in ["a", "\0"] {
    for size in 0..=36 {
      texts.push(filler.repeat(size))
      for at in 0..size {
        texts.push("{filler.repeat(at)}b{filler.repeat(size - at - 1)}")
      }
    }
  }

  expect_numbered_like_a_set(texts)
}

test "long labels with the same stamp are told apart" {
  var labels = Labels.new()
  labels.push("manufacture of basic metals")
  labels.texts[0] = "manufacture of basic drugs"
  expect labels.find("manufacture of basic metals") is none
}

// If they weren't, labels with the same ending would all be searched one after another.
test "long labels that differ in any one byte have different stamps" {
  size = each(21..=40)
  stamps = List.filled_by(size, at => stamp_of("{"a".repeat(at)}b{"a".repeat(size - at - 1)}"))
  expect Set.of(stamps.map(stamp => (stamp.first, stamp.second))).size == size
}

// Returns how many other labels a search passes on its way to one, on average.
fn mean_detour(labels: Labels) -> F64 {
  var passed = 0
  for at, slot in labels.slots {
    if slot.number != vacant.number {
      passed += (at - labels.home(slot.stamp)).floor_mod(labels.slots.size)
    }
  }

  F64(passed) / F64(labels.count())
}

// The codes fill three quarters of their slots, which is the most that any do. If they were placed
// at random, a search would then pass 1.5 others.
fn expect_spread(code: fn(Int) -> Text) {
  codes = List.filled_by(98_303, n => code(n))
  labels = Labels.of(codes.map(text => text[..]))
  expect labels.slots.size == 131_072 and mean_detour(labels) < 2.0
}

fn drawn_text(size: Int, edit rng: random.Rng) -> Text {
  var text = ""
  for _ in 0..size { text.push(u8(rng.between(' ', '~'))) }
  text
}

test "numbered codes are spread over the slots, wherever the number is" {
  set_time_limit(120s)
  others = each(0..=17)
  before = each(0..=others)
  var rng = random.new(u64(others))
  (prefix, suffix) = (drawn_text(before, edit rng), drawn_text(others - before, edit rng))
  expect_spread(n => "{prefix}{n.zero_pad(5)}{suffix}")
}

type Affix = Int where 0 <= it <= 15
type Digits = Int where 1 <= it <= 9
type Radix = Int where 8 <= it <= 36

test "so they are whatever is around the number, and however it's counted" (
  seed: u64,
  before: Affix,
  after: Affix,
  digits: Digits,
  radix: Radix,
  first: u32,
  step: Digits,
) {
  set_time_limit(120s)
  var rng = random.new(seed)
  (prefix, suffix) = (drawn_text(before, edit rng), drawn_text(after, edit rng))
  expect_spread(n => "{prefix}{(first + n * step).to_radix(radix, digits)}{suffix}")
}

test "there's always a vacant slot, which ends a search" (count: u32) {
  for slots in [slots_for(count), fewest_slots(count)] {
    expect slots > count and slots.is_power_of_two()
  }
}

test "slots and stamps are counted at their real sizes" {
  expect_item_bytes(slot_bytes, () => vacant)
  expect_item_bytes(stamp_bytes, () => vacant.stamp)
}
