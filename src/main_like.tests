// `like`, through the command.
import server/scenarios
import ./main { expect_log, expect_note }

test "a carriage's own settings win, before or after `like`" with scenarios {
  source = """
    engine long 22 size 2
    dining "Whorl" long 25 bend 7 size 48
    dining like "Whorl" size 46
    dining size 44 like "Whorl"
    via Jura shrinks 21 turns 8
    """

  log = """
    23:15 Jura
      No. 1 Engine, line 1: 7 shown, 0 hidden
      No. 2 Dining car “Whorl”, line 2: 271 shown, 7 hidden, most behind No. 1 at 23:15
      No. 3 Dining car, line 3: 72 shown, 183 hidden, most behind No. 2 at 23:15
      No. 4 Dining car, line 4: 72 shown, 161 hidden, most behind No. 2 at 23:15
    01:30 Jura
      No. 1 Engine, line 1: 0 shown, 6 hidden, most behind No. 3 at 23:15
      No. 2 Dining car “Whorl”, line 2: 79 shown, 95 hidden, most behind No. 4 at 23:15
      No. 3 Dining car, line 3: 46 shown, 116 hidden, most behind No. 2 at 01:30
    03:45 Jura
      No. 1 Engine, line 1: 0 shown, 6 hidden, most behind No. 2 at 01:30
      No. 2 Dining car “Whorl”, line 2: 48 shown, 68 hidden, most behind No. 3 at 01:30
    06:00 Jura
      No. 1 Engine, line 1: 0 shown, 5 hidden, most behind No. 3 at 01:30
    Total: 595 shown

    """

  expect_log(source, "", log)
}

test "defaults and borrowed settings are lent in turn" with scenarios {
  source = """
    from x 500 y 700 facing 80
    engine
    sleeper "Morpheus" ink 60
    # A sleeper's defaults are handed down.
    tank "Halo" like "Morpheus" size 33
    guard bend 0 like "Halo"
    via Bohemia mirrors
    """

  log = """
    23:15 Bohemia
      No. 1 Engine, line 2: 32 shown, 0 hidden
      No. 2 Sleeper “Morpheus”, line 3: 75 shown, 2 hidden, most behind No. 1 at 23:15
      No. 3 Tank wagon “Halo”, line 5: 70 shown, 0 hidden
      No. 4 Guard's van, line 6: 71 shown, 0 hidden
    01:30 Bohemia
      No. 1 Engine, line 2: 16 shown, 16 hidden, most behind No. 4 at 23:15
      No. 2 Sleeper “Morpheus”, line 3: 80 shown, 2 hidden, most behind No. 1 at 01:30
      No. 3 Tank wagon “Halo”, line 5: 80 shown, 0 hidden
    03:45 Bohemia
      No. 1 Engine, line 2: 30 shown, 4 hidden, most behind No. 3 at 01:30
      No. 2 Sleeper “Morpheus”, line 3: 78 shown, 4 hidden, most behind No. 1 at 03:45
    06:00 Bohemia
      No. 1 Engine, line 2: 31 shown, 1 hidden, most behind No. 2 at 03:45
    Total: 563 shown

    """

  expect_log(source, "", log)
}

test "of several carriages with a name, the first lends" with scenarios {
  source = """
    from x 300 y 300 facing 85
    engine
    dining "Twin" long 41 size 17
    dining "Twin" long 70 bend 30 size 35
    tank like "Twin"
    via Savoy turns 13
    """

  log = """
    23:15 Savoy
      No. 4 Tank wagon, line 5: 25 shown, 13 hidden, most behind No. 3 at 23:15
    Total: 25 shown

    """

  expect_log(source, "--follow 4", log)
}

test "an engine lends too, and following a lender doesn't pick those that are like it"
    with scenarios {
  source = """
    from x 300 y 400 facing 70
    engine "Old Iron" long 83 size 19
    sleeper like "Old Iron"
    dining "Supper" like "Old Iron" bend 40
    tank like "Supper"
    via Kent turns 25
    """

  log = """
    23:15 Kent
      No. 2 Sleeper, line 3: 72 shown, 7 hidden, most behind No. 1 at 23:15
      No. 3 Dining car “Supper”, line 4: 76 shown, 0 hidden
    01:30 Kent
      No. 2 Sleeper, line 3: 74 shown, 5 hidden, most behind No. 1 at 01:30
      No. 3 Dining car “Supper”, line 4: 71 shown, 0 hidden
    03:45 Kent
      No. 2 Sleeper, line 3: 74 shown, 8 hidden, most behind No. 1 at 03:45
    Total: 367 shown

    """

  expect_log(source, "--follow 2 --follow Supper", log)
}

test "a line with all four of its own settings may name a carriage behind it" with scenarios {
  source = """
    from x 400 y 400 facing 73
    engine long 43
    tank like "Whorl" long 31 bend 17 size 22 ink 80
    dining "Whorl" long 29 size 33
    via Kent turns 19
    """

  log = """
    00:00 Kent
      No. 1 Engine, line 2: 22 shown, 0 hidden
      No. 2 Tank wagon, line 3: 49 shown, 0 hidden
      No. 3 Dining car “Whorl”, line 4: 191 shown, 25 hidden, most behind No. 2 at 00:00
    03:00 Kent
      No. 1 Engine, line 2: 5 shown, 19 hidden, most behind No. 3 at 00:00
      No. 2 Tank wagon, line 3: 48 shown, 0 hidden
    06:00 Kent
      No. 1 Engine, line 2: 21 shown, 3 hidden, most behind No. 2 at 03:00
    Total: 336 shown

    """

  expect_log(source, "", log)
}

test "a mistake with `like` gets a note on its word, and no picture" with scenarios {
  (source, place) = each(
    ("engine\ndining \"Whorl\" size 30\ndining like \"whorl\"\nvia A\n", "3:13"),
    ("engine\ndining \"Whorl\" like \"Whorl\"\nvia A\n", "2:21"),
    ("engine\ndining \"Whorl\" size 30\ntank size 20 like Whorl\nvia A\n", "3:14"),
    (
      "engine \"Iron\"\ndining \"Whorl\" size 30\ntank like \"Whorl\" like \"Iron\"\nvia A\n",
      "3:19",
    ),
  )

  expect_note(source, place)
}

test "borrowing from behind gets a note, but only if there's no other mistake" with scenarios {
  source = "engine\ntank like \"Whorl\"\ndining \"Whorl\" size 30\nvia A\n"
  remark = "\"Whorl\" is further back, and a carriage may only borrow from one ahead of it."
  expect_note(source, "2:11", remark)
  expect_note("{source}via B\nvia C\nvia D\n", "7:5")
}

test "a slip for `like` before a name is guessed" with scenarios {
  source = "engine\ndining \"Whorl\"\ndining liek \"Whorl\"\nvia A\n"
  expect_note(source, "3:8", "Might you have meant \"like\"?")
}
