// The questions that guard her work, and then the instructions.
import ./fixtures { small_wood }
import ./readback { Outcome }
import ./typing { after_keys, careless_keys, down, end, escape, left, press, right, up }

test "she's asked before finishing a point that she hasn't turned all the way round" {
  expect after_keys("\r\r\r").screen.contains("haven't turned the whole circle")
  expect after_keys("\r\r\rn").state.activity is :sweeping(_)
  expect after_keys("\r\ry").state.points.size == 1
}

test "she's asked before losing a tally" {
  expect after_keys("q").has_quit and after_keys("{careless_keys}rqy").has_quit
  expect not after_keys("{careless_keys}q").has_quit and after_keys("{careless_keys}qy").has_quit
  expect not after_keys("\rq").has_quit
  expect after_keys("\r{escape}").state.activity is :walking
  expect after_keys("\r {escape}{escape}").screen.contains("1 tree ×")
}

// She's on the Points page of a review in wood 4, at the third of her four points.
fn at_third_point() -> Outcome {
  press(typing.review_after(4, typing.pine_and_oak).state, "{right}{right}{down}{down}")
}

test "n in the review asks first, and no other key gets past the question" {
  before = at_third_point()
  asked = press(before.state, "n")
  expect asked.screen.contains("This cruise isn't saved.")
  expect asked.screen.contains("y start a new wood  n go back")
  expect press(before.state, "n{right}{down}\r").screen == asked.screen

  back = press(before.state, "n{right}{down}\r" + each("n", escape))
  expect back.screen == before.screen and back.state == before.state
  expect back.state.seed == 4 and back.state.points.size == 4
  expect back.state.bookmark.page is :points and back.state.bookmark.point == 2
}

test "n and q ask on every page of the review, and declining leaves the page as it was" {
  // The summary has to scroll on a terminal this short.
  size = (80, 14)
  place = "{careless_keys}{careless_keys}r" + right.repeat(each(0..3)) + down
  before = press(App.new(1, small_wood), place, size)
  asked = place + each("n", "q") + "{left}{up}{end}\t\r ?r"
  expect press(App.new(1, small_wood), asked, size).screen.contains("isn't saved")
  expect press(App.new(1, small_wood), asked + each("n", escape), size) == before
}

test "n and then y starts another wood, with the same gauge" {
  fresh = press(at_third_point().state, "ny")
  expect fresh.state.seed != 4 and fresh.state.points.is_empty()
  expect fresh.screen.contains("factor 20") and fresh.screen.contains("Enter take a point")
}

test "a new wood is never the one that she has just reviewed" {
  Random.below.answer_next(0)  // This draws wood 1, which she's in.
  expect after_keys("{careless_keys}rny").state.seed == 2
}

test "q in the review asks first, even from the instructions" {
  before = at_third_point()
  keys = each("q", "?q")
  asked = press(before.state, keys)
  expect not asked.has_quit
  expect asked.screen.contains("This cruise isn't saved.")
  expect asked.screen.contains("y quit  n go back")
  expect press(before.state, "{keys}y").has_quit

  back = press(before.state, keys + each("n", escape))
  expect not back.has_quit and back.screen == before.screen and back.state == before.state
}

test "q quits at once in a fresh wood" {
  expect after_keys(each("q", "?q")).has_quit
  expect press(at_third_point().state, "nyq").has_quit
}

test "the help fits the screen, and has the limits for her gauge" {
  screen = after_keys("gg?").screen
  expect screen.contains("12 in, 33.0 ft") and screen.contains("Enter closes this")
  expect screen.contains("as 10 sq ft per acre")
  expect after_keys("?k\r").screen == after_keys("").screen
}

test "the help's second page explains stakes, and fits the screen" {
  screen = after_keys("?{right}").screen
  for words in ["Press s", "mirror image", "b goes back", "95% limits", "Enter closes this"] {
    expect screen.contains(words)
  }

  expect after_keys("?{right}{left}").screen == after_keys("?").screen
  expect after_keys("?{right}" + each("\r", "?", escape)).screen == after_keys("").screen
}

test "the help warns that the limits can run narrow" {
  screen = after_keys("?{right}").screen
  for words in ["usually run wide", "with 6 stakes they run narrow", "one wood in ten"] {
    expect screen.contains(words)
  }
}

test "a staked cruise's help teaches b on its first page too" {
  expect after_keys("s?").screen.contains("b takes you back")
}

test "the help warns only a free cruise off the edge" {
  expect after_keys("?").screen.contains("keep off the edge")
  expect not after_keys(each("s?", "s?{right}")).screen.contains("keep off")
}
