Dungeon 1. The hero is @, goblins are letters, and + is a closed door.

    #################################################
    #................@+..p............+t...c........#
    #.......#...#.....#...............#...#.........#
    #.................#......n........#............a#
    #############+#####+#############################
    #.................#........q........#........g..#
    #.................#.........#.#.....#...........#
    #................k#......h..........#......i....#
    #.................#+#########################+###
    #..............r..#..............o..+...........#
    #.......#.........#.#...............#...........#
    #.................#......f.....j.d.b#...........#
    #+#################.................#...........#
    #.................#......l..........#......e....#
    #.................#.............#...#...........#
    #.................#......m.........s#...........#
    #################################################

Everyone arrives.
  Met: a-c b-d b-f b-j b-l b-m b-o b-s c-t d-f d-j d-l d-m d-o d-s f-j f-l f-m f-o g-i h-q j-l j-m j-o j-s k-r l-m l-o m-o m-s n-p o-s

She stands at a door, and can see 12 tiles.

     #############
    ............@+
       #   #.....#
          .......#
       #####+#####

  @ sees, and is seen by: nobody

She nudges it open.
  @: 45 tiles entered the view, and 0 left it.
  n: 6 tiles entered the view, and 0 left it.
  p: 21 tiles entered the view, and 0 left it.
  Met: @-n @-p
  Parted: nobody
  Saw the door at (18, 1) open: @ n p

     #######################
    ............@'..p........
       #   #.....#..........
          .......#  ....n...
       #####+#####    ######

  @ sees, and is seen by: n p

She steps into the doorway.
  @: 11 tiles entered the view, and 5 left it.
  Met: nobody
  Parted: nobody

     #######################
    ............@..p.........
      #   #.....#...........
        ........ ......n....
      #####+###   ##########

  @ sees, and is seen by: n p

This is what goblin n sees.

    #####################
      ..@..p............+
        #...............#
        #......n........#
        #+###############

  n sees, and is seen by: @ p

She steps back and shuts the door, and then each goblin takes a step.
  @: 5 tiles entered the view, and 56 left it.
  b: 2 tiles entered the view, and 2 left it.
  c: 3 tiles entered the view, and 11 left it.
  d: 2 tiles entered the view, and 10 left it.
  f: 0 tiles entered the view, and 9 left it.
  j: 1 tiles entered the view, and 2 left it.
  k: 8 tiles entered the view, and 0 left it.
  l: 5 tiles entered the view, and 4 left it.
  n: 0 tiles entered the view, and 6 left it.
  p: 0 tiles entered the view, and 26 left it.
  r: 2 tiles entered the view, and 2 left it.
  Met: nobody
  Parted: @-n @-p c-t
  Saw the door at (18, 1) close: @ n p

     #############
    ............@+
       #   #.....#
          .......#
       #####+#####

  @ sees, and is seen by: nobody

