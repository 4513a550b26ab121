// When a zone stops and clears, by the config's limits or its own (R5, R7, R8 and R12).
import server/scenarios
import ../main { expect_output }

test "a zone clears after NEED calm rounds, and stops at STOP" with scenarios {
  contents = """
    config 3 300 150 100 2 5000
    zone a s
    sensor s 0:100:0 0:50:5000 0:150:0
    """
  expect_output(contents, "0 STOP a startup\n2 CLEAR a\n3 STOP a s=wind\nEND a stopped\n")
}

test "a breeze breaks the streak, but doesn't stop an open zone" with scenarios {
  contents = """
    config 5 300 150 100 2 5000
    zone a s
    sensor s 0:50:0 0:101:0 0:50:0 0:50:0 0:149:0
    """
  expect_output(contents, "0 STOP a startup\n4 CLEAR a\nEND a open\n")
}

test "a stop lists every cause, sorted by sensor" with scenarios {
  contents = """
    config 2 400 150 100 1 5000
    zone a w t s f
    sensor w 0:10:0 0:200:0
    sensor t 0:10:0
    sensor s 0:10:0 0:200:5001
    sensor f 0:10:0 0:fail 0:fail 0:10:0
    """
  expect_output(
    contents,
    "0 STOP a startup\n1 CLEAR a\n2 STOP a f=failed,s=stale,t=timeout,w=wind\nEND a stopped\n",
  )
}

test "a shared sensor is called once a round" with scenarios {
  contents = """
    config 2 600 150 100 1 5000
    zone b x y
    zone a x
    sensor x 300:10:0 0:20:0
    sensor y 0:10:0 300:160:0
    """
  expect_output(
    contents,
    "0 STOP a startup\n0 STOP b startup\n1 CLEAR a\n1 CLEAR b\n2 STOP b y=wind\nEND a open\nEND b stopped\n",
  )
}

test "STOP, CALM and MAXAGE are the scenario's own" with scenarios {
  (stop, calm, max_age) = each((2, 0, 0), (40, 20, 70), (900, 600, 80_000))
  contents = """
    config 6 100 {stop} {calm} 1 {max_age}
    zone a s
    sensor s 0:{calm + 1}:0 0:{calm}:{max_age} 0:{stop - 1}:0 0:{stop}:0 0:0:0 0:0:{max_age + 1}
    """
  expect_output(
    contents,
    "0 STOP a startup\n2 CLEAR a\n4 STOP a s=wind\n5 CLEAR a\n6 STOP a s=stale\nEND a stopped\n",
  )
}

test "NEED is the scenario's own, and one breeze starts the count again" with scenarios {
  need = each(1, 4, 300)
  contents = """
    config {2 * need} 100 150 100 {need} 0
    zone a s
    sensor s {"0:0:0 ".repeat(need - 1)} 0:101:0 {"0:0:0 ".repeat(need)}
    """
  expect_output(contents, "0 STOP a startup\n{2 * need} CLEAR a\nEND a open\n")
}

test "zones that share a sensor each judge it by their own limits" with scenarios {
  contents = """
    rating sheet 110 80 3
    config 8 300 150 100 2 5000
    zone sheet m
    zone yard m
    zone bare m
    rating bare 170 130 1
    sensor m 0:80:0 0:80:0 0:80:0 0:109:0 0:110:0 0:150:0 0:170:0 0:130:0
    """

  expected = """
    0 STOP bare startup
    0 STOP sheet startup
    0 STOP yard startup
    1 CLEAR bare
    2 CLEAR yard
    3 CLEAR sheet
    5 STOP sheet m=wind
    6 STOP yard m=wind
    7 STOP bare m=wind
    8 CLEAR bare
    END bare open
    END sheet stopped
    END yard stopped\n
    """

  expect_output(contents, expected)
}

test "a stopped zone's causes may change unannounced, and a NEED above ROUNDS is never met"
    with scenarios {
  contents = """
    config 5 300 150 100 1 0
    zone a s
    zone b t
    rating b 150 100 6
    sensor s 0:50:0 0:150:0 0:50:1 0:fail 0:fail 0:101:0
    sensor t 0:0:0 0:0:0 0:0:0 0:0:0 0:0:0
    """
  expect_output(
    contents,
    "0 STOP a startup\n0 STOP b startup\n1 CLEAR a\n2 STOP a s=wind\nEND a stopped\nEND b stopped\n",
  )
}
