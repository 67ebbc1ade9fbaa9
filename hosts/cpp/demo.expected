Dungeon 1. The hero is @, goblins are letters, and + is a closed door.

    #################################################
    #................@+..p............+t...c........#
    #.......#...#.....#...............#...#.........#
    #.................#......n........#............a#
    #############+#####+#############################
    #.................#........q........#........g..#
    #.................#.........#.#.....#...........#
    #................k#......h..........#......i....#
    #.................#+#########################+###
    #..............r..#..............o..+...........#
    #.......#.........#.#...............#...........#
    #.................#......f.....j.d.b#...........#
    #+#################.................#...........#
    #.................#......l..........#......e....#
    #.................#.............#...#...........#
    #.................#......m.........s#...........#
    #################################################

She stands at a door, and can see 12 tiles.

     #############
    ............@+
       #   #.....#
          .......#
       #####+#####

  @ sees, and is seen by: nobody

She nudges it open.
  @: 45 tiles entered the view, and 0 left it.
  n: 6 tiles entered the view, and 0 left it.
  p: 21 tiles entered the view, and 0 left it.

     #######################
    ............@'..p........
       #   #.....#..........
          .......#  ....n...
       #####+#####    ######

  @ sees, and is seen by: n p

She steps into the doorway.
  @: 11 tiles entered the view, and 5 left it.

     #######################
    ............@..p.........
      #   #.....#...........
        ........ ......n....
      #####+###   ##########

  @ sees, and is seen by: n p

This is what goblin n sees.

    #####################
      ..@..p............+
        #...............#
        #......n........#
        #+###############

  n sees, and is seen by: @ p

