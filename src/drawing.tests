import ./placement { Edit }
import ./reader

fn sample() -> Strip {
  Strip { first_number: 1, heights: [0, 2, 0, 1, 1, 0, 0, 1, 0, 0] }
}

fn master() -> Strip { Strip { first_number: 998, heights: [1, 0, 2, 0, 0, 0, 1] } }

fn edited() -> Placement {
  Placement {
    first_year: 997,
    edits: [Edit { year: 1000, kind: :missing }, Edit { year: 1001, kind: :doubled }],
  }
}

test "the strips are lined up, with each edit and each year outside the master" {
  expect draw(sample(), master(), edited(), 60).lines() == [
    "      |",
    "      |  ||  |",
    "   1 ---MDD----+ 10",
    " 997 .--+-=---.. 1006",
    "      | |    |",
    "        |",
  ]
}

test "a wrap may fall between the halves of a doubled ring" {
  expect draw(sample(), master(), edited(), 5).lines() == [
    "      |",
    "      |  |",
    "   1 ---MD 4",
    " 997 .--+- 1001",
    "      | |",
    "        |",
    "",
    "     |  |",
    "   5 D---- 9",
    "1001 =---. 1005",
    "        |",
    "",
    "  10 + 10",
    "1006 . 1006",
  ]
}

test "a master by itself has its left labels as wide as its longest year" {
  expect draw_master(master(), 4).lines() == [
    " 998 --+- 1001",
    "     | |",
    "       |",
    "",
    "1002 --- 1004",
    "       |",
  ]
  expect draw_master(master(), 60).starts_with(" 998 --+---- 1004\n")
}

type Height = Int where 0 <= it <= 3
type Width = Int where 1 <= it <= 9
type Wood = single(Height) | absent | twice(Height, Height)

test "at any width, each ring is drawn once, over its own year" (
  years: List<(Wood, Height)>,
  first_year: i16,
  width: Width,
) {
  var rings = List<Size>(), master_heights = List<Size>(), edits = List<Edit>()
  var expected = List<(Char, Int, Char, Int)>()
  for at, (wood, mark) in years + [(Wood.single(1), Height(1))] {
    year = first_year + at
    tick: Char = if year % 10 == 0 { '+' } else { '-' }
    master_heights.push(mark)
    match wood {
      :single(height) => {
        rings.push(height)
        expected.push((if rings.size % 10 == 0 { '+' } else { '-' }, height, tick, mark))
      }
      :absent => {
        edits.push(Edit { year, kind: :missing })
        expected.push(('M', 0, tick, mark))
      }
      :twice(first, second) => {
        rings.extend([first, second])
        edits.push(Edit { year, kind: :doubled })
        expected.extend([('D', first, tick, mark), ('D', second, '=', 0)])
      }
    }
  }

  drawn = draw(
    Strip { first_number: 1, heights: rings },
    Strip { first_number: first_year, heights: master_heights },
    Placement { first_year, edits },
    width,
  )
  columns = reader.read_drawing(drawn, 1, first_year)
  expect columns.map(seen => (seen.above, seen.ring_height, seen.below, seen.year_height))
    == expected
}
