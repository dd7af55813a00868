import ./samples { clip, film, nested, shot }

fn holding(id: Str) -> List<Clip> { [clip(nested(id), 0, 10, 0)] }

test "a sequence may be nested in several places" {
  whole = film([("reel1", holding("a")), ("reel2", holding("a") + holding("reel1")), ("a", [])])
  expect whole.reels == ["reel1", "reel2"]
}

test "a film with a part missing isn't a cut" {
  expect film([]) fails :no_reels
  expect Cut.new("r1", ["reel1"], Map()) fails :unread("reel1")
  expect film([("reel1", holding("a")), ("a", holding("b"))]) fails :unread("b")
}

test "a sequence can't be nested in itself" {
  expect film([("reel1", holding("reel1"))]) fails :nested_in_itself("reel1")
  expect film([
    ("reel1", holding("a")),
    ("a", holding("b")),
    ("b", holding("a")),
  ]) fails :nested_in_itself("a" | "b")
}
