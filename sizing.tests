import ./style { Margins, Padding }
import ./units { max_length }

// Returns the left margin, the content's width and the right margin, in a parent that's 200 wide.
fn row(style: Style) -> (Int, Int, Int) {
  sizes = resolve(style, Space { width: 200 })
  (sizes.margin.left, sizes.width, sizes.margin.right)
}

const centered = Margins { left: :auto, right: :auto }

test "an automatic width fills what the margins, borders and padding leave" {
  expect row(Style {}) == (0, 200, 0)
  expect row(Style { margin: centered }) == (0, 200, 0)
  expect row(Style { border: Sides.all(1), padding: Padding.all(10) }) == (0, 178, 0)
  expect row(Style { margin: Margins { left: :fixed(30), right: :fixed(-50) } }) == (30, 220, -50)
  expect row(Style { padding: Padding.all(150) }) == (0, 0, -100)
}

test "automatic margins take the spare width" {
  expect row(Style { width: :fixed(100), margin: centered }) == (50, 100, 50)
  expect row(Style { width: :fixed(101), margin: centered }) == (49, 101, 50)
  expect row(Style { max_width: :fixed(120), margin: centered }) == (40, 120, 40)
  expect row(Style { width: :fixed(100), margin: Margins { left: :auto, right: :fixed(10) } })
    == (90, 100, 10)
  expect row(Style { width: :fixed(100), margin: Margins { left: :fixed(10), right: :auto } })
    == (10, 100, 90)
}

test "the right margin gives way when the sizes don't fit the parent" {
  expect row(Style { width: :fixed(50), margin: Margins { left: :fixed(5), right: :fixed(5) } })
    == (5, 50, 145)
  expect row(Style { width: :fixed(300), margin: centered }) == (0, 300, -100)
}

test "limits override a width, and a minimum overrides a maximum" {
  expect row(Style { width: :fixed(150), max_width: :percent(50) }) == (0, 100, 100)
  expect row(Style { min_width: :fixed(250) }) == (0, 250, -50)
  expect row(Style { min_width: :fixed(80), max_width: :fixed(40) }) == (0, 80, 120)
}

test "percentages round toward 0" {
  expect row(Style { width: :percent(33.3333) }) == (0, 66, 134)
  expect row(Style { margin: Margins { left: :percent(-33.3333) } }) == (-66, 266, 0)
}

test "vertical margins and padding are percentages of the width" {
  style = Style {
    margin: Margins { top: :percent(10), bottom: :auto },
    padding: Padding { bottom: :percent(2.5) },
  }

  sizes = resolve(style, Space { width: 200, height: 1000 })
  expect (sizes.margin.top, sizes.margin.bottom, sizes.padding.bottom) == (20, 0, 5)
}

test "a percentage height needs a parent whose height is known" {
  style = Style { height: :percent(50), min_height: :percent(10), max_height: :percent(40) }
  known = resolve(style, Space { width: 200, height: 1000 })
  expect known.height == Limits { preferred: 500, minimum: 100, maximum: 400 }
  expect known.inner_space() == Space { width: 200, height: 400 }

  unknown = resolve(style, Space { width: 200 })
  expect unknown.height == Limits {}
  expect unknown.inner_space() == Space { width: 200 }
}

test "border-box sizes include the padding and border, which never shrink" {
  boxed = Style { box_sizing: :border_box, border: Sides.all(1), padding: Padding.all(9) }
  expect row(Style { ..boxed, width: :percent(100) }) == (0, 180, 0)
  expect row(Style { ..boxed, max_width: :fixed(5) }) == (0, 0, 180)
  expect resolve(Style { ..boxed, min_height: :fixed(50) }, Space { width: 200 }).height.minimum
    == 30
}

test "a size past the largest length is refused" {
  widest = Space { width: max_length }
  expect resolve(Style { width: :percent(100) }, widest).width == max_length
  expect resolve(Style { width: :percent(100.0001) }, widest) fails TooLarge {}
  expect resolve(Style { width: :percent(900_000_000_000) }, widest) fails TooLarge {}
  expect resolve(Style { margin: Margins { left: :fixed(-1) } }, widest) fails TooLarge {}
}
