test parse {
  "Go to the Garden."                     => :walk(:garden)
  "terrace"                               => :walk(:terrace)
  "n"                                     => :head(:north)
  "pick up a tea towel"                   => :act(:get(:towel))
  "give the dog a sausage"                => :act(:give(:sausage, :admiral))
  "give admiral to odile"                 => :act(:give(:dog, :odile))
  "put ice on magnum"                     => :act(:use(:ice))
  "talk to the best man"                  => :act(:talk(:teddy))
  "tell odile about the colonel's letter" => :act(:tell(:odile, :letter))
  "shut the curtains"                     => :act(:close_curtains)
  "mop the floor"                         => :act(:use(:towel))
  "chill magnum"                          => :act(:use(:ice))
  "knight pip"                            => :act(:tell(:pip, :knight))
  "give colonel coffee"                   => :act(:give(:coffee, :colonel))
  "?"                                     => :help
  "wait"                                  => :wait(:untimed)
  "wait for 5 minutes"                    => :wait(:minutes(5))
  "wait 1 minute"                         => :wait(:minutes(1))
  "wait for 5"                            => :wait(:minutes(5))
  "wait for 3:20."                        => :wait(:until(20))
  "wait until 3:20"                       => :wait(:until(20))
  "follow pip"                            => :follow(:pip, :untimed)
  "follow the best man till 3:40"         => :follow(:teddy, :until(40))
  "repeat"                                => :repeat(none, none, :full)
  "repeat 2"                              => :repeat(2, none, :full)
  "repeat the last hour up to 3:20"       => :repeat(none, 20, :full)
  "repeat last loop"                      => :repeat(none, none, :full)
  "repeat the loop 2 up until 3.20"       => :repeat(2, 20, :full)
  "replay loop 2 until four"              => :repeat(2, 60, :full)
  "redo"                                  => :redo(none, none, [], :full)
  "Redo loop 2 without 3:04."             => :redo(2, none, [4], :full)
  "redo 3:20 without 3.04"                => :redo(none, 20, [4], :full)
  "redo without 3:04 3:20"                => :redo(none, none, [4, 20], :full)
  "redo without 3:09, 3:04, and 3:04"     => :redo(none, none, [9, 4, 4], :full)
  "redo 1 without 3:04 up to four"        => :redo(1, 60, [4], :full)
  "r quietly"                             => :repeat(none, none, :quiet)
  "Replay, quietly, loop 2 until 3:20."   => :repeat(2, 20, :quiet)
  "repeat until quietly four"             => :repeat(none, 60, :quiet)
  "REDO QUIETLY QUIETLY!"                 => :redo(none, none, [], :quiet)
  "redo without 3:04 and quietly 3:06"    => :redo(none, none, [4, 6], :quiet)
  "go quietly to the garden"              => :walk(:garden)
}

test "a line that isn't understood says what's missing" {
  expect parse(each("", "dance", "close door", "é")) fails :unknown_verb
  expect parse("go home") fails :where
  expect parse("talk") fails :whom
  expect parse(each("give", "give sausage", "give dog", "give it to the dog")) fails :which_gift
  expect parse("take sink") fails :what
  expect parse("take tower") fails :immovable
  expect parse("move the magnum") fails :not_yours
  expect parse(each("untie admiral", "open curtains")) fails :sabotage
  expect parse("tell pip a joke") fails :which_secret
  expect parse(each("wait 0", "wait 61", "wait until", "wait until 20", "wait 4:01")) fails :when
  expect parse(each("repeat until 20", "repeat 1 2", "repeat until 5:00")) fails :which_hour
  expect parse(each("repeat without 3:04", "repeat until 3:20 without 3:04")) fails :which_hour
}

test "a redo has one time to stop and one list of times, and nothing else" {
  line = each(
    "redo 3:10 without 3:04 until 3:20",
    "redo up without 3:04 to 3:20",
    "redo until without 3:04 3:20",
    "redo without 3:04 until 3:20 3:06",
    "redo without 3:04 until 3:20 without 3:06",
    "redo without 3:04 and until 3:20",
    "redo without 3:04 and and 3:06",
    "redo without 3:04,3:06",
    "redo without 3:04 and four",
    "redo without 3:04 up 3:20",
    "redo without 3:04 loop 2",
  )

  expect parse(line) fails :which_redo
}
