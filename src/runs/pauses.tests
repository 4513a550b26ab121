// The pause between a failure and its retry (R14).
import server/scenarios
import ../main { expect_output }

test "an answer after a pause is judged like any other, and is no older for it" with scenarios {
  contents = """
    config 2 1000 150 100 1 5000
    pause 300
    zone a s
    sensor s 100:fail 100:50:5000 0:fail 0:150:0
    """
  expect_output(contents, "0 STOP a startup\n1 CLEAR a\n2 STOP a s=wind\nEND a stopped\n")
}

test "a pause can make a retry too late, and one of 0 doesn't" with scenarios {
  contents = "config 3 1000 150 100 1 5000\nzone a s\nsensor s 0:50:0 300:fail 500:50:0 0:50:0\n"
  (paused, ending) = each(
    ("pause 400\n{contents}", "2 STOP a s=timeout\n3 CLEAR a\nEND a open\n"),
    ("{contents}pause 0\n", "END a open\n"),
  )

  expect_output(paused, "0 STOP a startup\n1 CLEAR a\n{ending}")
}

test "a pause that ends exactly at the deadline leaves its retry's step unspent" with scenarios {
  contents = """
    config 3 600 150 100 1 0
    pause 300
    zone a s
    sensor s 0:50:0 300:fail 0:50:0 0:200:0
    """
  expect_output(
    contents,
    "0 STOP a startup\n1 CLEAR a\n2 STOP a s=timeout\n3 CLEAR a\nEND a open\n",
  )
}

test "a pause that reaches the deadline holds up no call of the next round" with scenarios {
  contents = """
    config 3 500 150 100 1 0
    pause 60000
    zone a s
    zone b t
    sensor s 0:50:0 400:fail 0:50:0
    sensor t 400:50:0 400:50:0 400:50:0
    """

  expected = """
    0 STOP a startup
    0 STOP b startup
    1 CLEAR a
    1 CLEAR b
    2 STOP a s=timeout
    3 CLEAR a
    END a open
    END b open\n
    """

  expect_output(contents, expected)
}

test "no pause follows a second failure" with scenarios {
  contents = """
    config 3 1000 150 100 1 5000
    pause 600
    zone a s
    sensor s 0:50:0 0:fail 200:fail 800:50:0
    """
  expect_output(contents, "0 STOP a startup\n1 CLEAR a\n2 STOP a s=failed\n3 CLEAR a\nEND a open\n")
}

test "no pause follows a stale reading or a timeout" with scenarios {
  contents = """
    config 5 300 150 100 1 5000
    pause 1000000000
    zone a s
    sensor s 0:50:0 0:50:5001 0:50:0 silent 0:50:0
    """

  expected = """
    0 STOP a startup
    1 CLEAR a
    2 STOP a s=stale
    3 CLEAR a
    4 STOP a s=timeout
    5 CLEAR a
    END a open\n
    """

  expect_output(contents, expected)
}

test "a shared sensor pauses once, and its retry's answer enters a mean" with scenarios {
  contents = """
    config 2 1000 150 100 1 5000
    pause 400
    zone bare mast pause
    zone sheet mast
    rating sheet 140 80 1 100 2
    sensor mast 0:fail 400:80:0 0:fail 0:120:0
    sensor pause 400:fail 0:50:0 0:50:0
    """

  expected = """
    0 STOP bare startup
    0 STOP sheet startup
    1 CLEAR bare
    1 CLEAR sheet
    2 STOP sheet mast=sustained
    END bare open
    END sheet stopped\n
    """

  expect_output(contents, expected)
}
