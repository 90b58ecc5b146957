fontbench 1

ascent 10
cap-height 7
x-height 5
descent 2
gap 1
sample AVA To a lazy fox, Ty: pack my café box with five dozen quirky jugs. Señor, it's 21°C!

part acute
  pixels 0 1
  .#
  #.

part arch
  pixels 0 4
  ###.
  #..#
  #..#
  #..#
  #..#

part bowl
  pixels 0 4
  .##.
  #..#
  #..#
  #..#
  .##.

part cedilla
  pixels 0 1
  .#
  ##

part diaeresis
  pixels 0 0
  #.#

part dot
  pixels 0 0
  #

part grave
  pixels 0 1
  #.
  .#

part stem
  pixels 0 6
  #
  #
  #
  #
  #
  #
  #

part tilde
  pixels 0 1
  .#.#
  #.#.

letter U+0020 advance 3

letter ! advance 2
  pixels 0 6
  #
  #
  #
  #
  #
  .
  #

letter ' advance 2
  pixels 0 6
  #
  #

letter , advance 3
  pixels 0 0
  .#
  #.

letter - advance 4
  pixels 0 2
  ###

letter . advance 2
  pixels 0 0
  #

letter 0 advance 5
  pixels 0 6
  .##.
  #..#
  #..#
  #..#
  #..#
  #..#
  .##.

letter 1 advance 5
  pixels 0 6
  ..#.
  .##.
  ..#.
  ..#.
  ..#.
  ..#.
  .###

letter 2 advance 5
  pixels 0 6
  .##.
  #..#
  ...#
  ..#.
  .#..
  #...
  ####

letter 3 advance 5
  pixels 0 6
  ###.
  ...#
  ...#
  .##.
  ...#
  ...#
  ###.

letter 4 advance 5
  pixels 0 6
  #..#
  #..#
  #..#
  ####
  ...#
  ...#
  ...#

letter 5 advance 5
  pixels 0 6
  ####
  #...
  ###.
  ...#
  ...#
  #..#
  .##.

letter 6 advance 5
  pixels 0 6
  .##.
  #...
  #...
  ###.
  #..#
  #..#
  .##.

letter 7 advance 5
  pixels 0 6
  ####
  ...#
  ...#
  ..#.
  .#..
  .#..
  .#..

letter 8 advance 5
  pixels 0 6
  .##.
  #..#
  #..#
  .##.
  #..#
  #..#
  .##.

letter 9 advance 5
  pixels 0 6
  .##.
  #..#
  #..#
  .###
  ...#
  ...#
  .##.

letter : advance 2
  pixels 0 3
  #
  .
  .
  #

letter ? advance 5
  pixels 0 6
  .##.
  #..#
  ...#
  ..#.
  .#..
  ....
  .#..

letter A advance 6
  pixels 0 6
  ..#..
  ..#..
  .#.#.
  .#.#.
  .###.
  #...#
  #...#

letter B advance 6
  pixels 0 6
  ####.
  #...#
  #...#
  ####.
  #...#
  #...#
  ####.

letter C advance 6
  pixels 0 6
  .###.
  #...#
  #....
  #....
  #....
  #...#
  .###.

letter D advance 6
  pixels 0 6
  ####.
  #...#
  #...#
  #...#
  #...#
  #...#
  ####.

letter E advance 6
  pixels 0 6
  #####
  #....
  #....
  ####.
  #....
  #....
  #####

letter F advance 6
  pixels 0 6
  #####
  #....
  #....
  ####.
  #....
  #....
  #....

letter G advance 6
  pixels 0 6
  .###.
  #...#
  #....
  #..##
  #...#
  #...#
  .###.

letter H advance 6
  pixels 0 6
  #...#
  #...#
  #...#
  #####
  #...#
  #...#
  #...#

letter I advance 4
  pixels 0 6
  ###
  .#.
  .#.
  .#.
  .#.
  .#.
  ###

letter J advance 5
  pixels 0 6
  ...#
  ...#
  ...#
  ...#
  ...#
  #..#
  .##.

letter K advance 6
  pixels 0 6
  #...#
  #..#.
  #.#..
  ##...
  #.#..
  #..#.
  #...#

letter L advance 5
  pixels 0 6
  #...
  #...
  #...
  #...
  #...
  #...
  ####

letter M advance 6
  pixels 0 6
  #...#
  ##.##
  #.#.#
  #.#.#
  #...#
  #...#
  #...#

letter N advance 6
  pixels 0 6
  #...#
  ##..#
  ##..#
  #.#.#
  #..##
  #..##
  #...#

letter O advance 6
  pixels 0 6
  .###.
  #...#
  #...#
  #...#
  #...#
  #...#
  .###.

letter P advance 6
  pixels 0 6
  ####.
  #...#
  #...#
  ####.
  #....
  #....
  #....

letter Q advance 6
  pixels 0 6
  .###.
  #...#
  #...#
  #...#
  #.#.#
  #..#.
  .##.#

letter R advance 6
  pixels 0 6
  ####.
  #...#
  #...#
  ####.
  #.#..
  #..#.
  #...#

letter S advance 6
  pixels 0 6
  .###.
  #...#
  #....
  .###.
  ....#
  #...#
  .###.

letter T advance 6
  pixels 0 6
  #####
  ..#..
  ..#..
  ..#..
  ..#..
  ..#..
  ..#..

letter U advance 6
  pixels 0 6
  #...#
  #...#
  #...#
  #...#
  #...#
  #...#
  .###.

letter V advance 6
  pixels 0 6
  #...#
  #...#
  #...#
  .#.#.
  .#.#.
  ..#..
  ..#..

letter W advance 6
  pixels 0 6
  #...#
  #...#
  #...#
  #.#.#
  #.#.#
  #.#.#
  .#.#.

letter X advance 6
  pixels 0 6
  #...#
  #...#
  .#.#.
  ..#..
  .#.#.
  #...#
  #...#

letter Y advance 6
  pixels 0 6
  #...#
  #...#
  .#.#.
  ..#..
  ..#..
  ..#..
  ..#..

letter Z advance 6
  pixels 0 6
  #####
  ....#
  ...#.
  ..#..
  .#...
  #....
  #####

letter a advance 5
  pixels 0 4
  .##.
  ...#
  .###
  #..#
  .###

letter b advance 5
  use bowl origin 0 0
  use stem origin 0 0

letter c advance 5
  pixels 0 4
  .###
  #...
  #...
  #...
  .###

letter d advance 5
  use bowl origin 0 0
  use stem origin 3 0

letter e advance 5
  pixels 0 4
  .##.
  #..#
  ####
  #...
  .###

letter f advance 5
  pixels 0 6
  ..##
  .#..
  ###.
  .#..
  .#..
  .#..
  .#..

letter g advance 5
  pixels 0 4
  .###
  #..#
  #..#
  #..#
  .###
  ...#
  .##.

letter h advance 5
  use arch origin 0 0
  use stem origin 0 0

letter i base ı
  use dot above 0 0

letter j base ȷ
  use dot above 0 0

letter k advance 5
  pixels 0 6
  #...
  #...
  #..#
  #.#.
  ##..
  #.#.
  #..#

letter l advance 3
  pixels 0 6
  #.
  #.
  #.
  #.
  #.
  #.
  .#

letter m advance 6
  pixels 0 4
  ####.
  #.#.#
  #.#.#
  #.#.#
  #.#.#

letter n advance 5
  use arch origin 0 0

letter o advance 5
  use bowl origin 0 0

letter p advance 5
  use bowl origin 0 0
  use stem origin 0 -2

letter q advance 5
  use bowl origin 0 0
  use stem origin 3 -2

letter r advance 5
  pixels 0 4
  #.##
  ##..
  #...
  #...
  #...

letter s advance 5
  pixels 0 4
  .###
  #...
  .##.
  ...#
  ###.

letter t advance 4
  pixels 0 5
  .#.
  ###
  .#.
  .#.
  .#.
  ..#

letter u advance 5
  pixels 0 4
  #..#
  #..#
  #..#
  #..#
  .###

letter v advance 6
  pixels 0 4
  #...#
  #...#
  .#.#.
  .#.#.
  ..#..

letter w advance 6
  pixels 0 4
  #...#
  #...#
  #.#.#
  #.#.#
  .#.#.

letter x advance 6
  pixels 0 4
  #...#
  .#.#.
  ..#..
  .#.#.
  #...#

letter y advance 5
  pixels 0 4
  #..#
  #..#
  #..#
  #..#
  .###
  ...#
  .##.

letter z advance 5
  pixels 0 4
  ####
  ...#
  .##.
  #...
  ####

letter ° advance 4
  pixels 0 6
  .#.
  #.#
  .#.

letter à base a
  use grave above 0 0

letter ç base c
  use cedilla below 0 0

letter é base e
  use acute above 0 0

letter ñ base n
  use tilde above 0 0

letter ü base u
  use diaeresis above 0 0

letter ı advance 2
  pixels 0 4
  #
  #
  #
  #
  #

letter ȷ advance 3
  pixels 0 4
  .#
  .#
  .#
  .#
  .#
  .#
  #.

kern ' s suggested // now -1
kern 1 ° suggested // now -1
kern 2 1 suggested // now -1
kern A V suggested // now -1
kern T o suggested // now -2
kern T y suggested // now -2
kern V A suggested // now -1
kern f o suggested // now -1
kern f é suggested // now -1
kern r , suggested // now -2
