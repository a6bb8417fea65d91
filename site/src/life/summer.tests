fn with_holes(left: Size, right: Size) -> Summer {
  Summer.of(1, [], Meadow([]), Holes { left, right })
}

expect with_holes(7, 0).hand() is none
expect with_holes(8, 4).hand() == :left
expect with_holes(7, 4).hand() is none
expect with_holes(4, 8).hand() == :right

expect with_holes(0, 0).percent_stolen() == 0
expect Summer { ..with_holes(0, 0), sipped: 1, stolen: 2 }.percent_stolen() == 67
