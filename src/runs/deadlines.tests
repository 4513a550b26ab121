// Which answers and retries are in time for their round (R3, R4 and P5).
import sim
import server/scenarios { start_command }
import ../main { expect_output, with_scenario }

test "a late answer never counts" with scenarios {
  contents = """
    config 3 700 150 100 1 5000
    zone a s
    sensor s 0:10:0 900:200:0 400:10:0
    """
  expect_output(
    contents,
    "0 STOP a startup\n1 CLEAR a\n2 STOP a s=timeout\n3 CLEAR a\nEND a open\n",
  )
}

test "a retry has the same deadline" with scenarios {
  contents = """
    config 2 600 150 100 1 5000
    zone a s
    sensor s 0:fail 0:10:0 400:fail 400:10:0
    """
  expect_output(contents, "0 STOP a startup\n1 CLEAR a\n2 STOP a s=timeout\nEND a stopped\n")
}

test "a reply exactly at the deadline is a timeout, and isn't retried" with scenarios {
  steps = each("400:10:0 0:10:0", "400:fail 0:10:0 0:200:0", "200:fail 200:fail 0:10:0")
  expect_output(
    "config 3 400 150 100 1 5000\nzone a s\nsensor s 0:10:0 {steps}\n",
    "0 STOP a startup\n1 CLEAR a\n2 STOP a s=timeout\n3 CLEAR a\nEND a open\n",
  )
}

test "a silent sensor doesn't hold up the others" with scenarios {
  contents = """
    config 1 700 150 100 1 5000
    zone a p
    zone b q r s
    sensor p silent
    sensor q 400:10:0
    sensor r 400:10:0
    sensor s 400:10:0
    """
  expect_output(
    contents,
    "0 STOP a startup\n0 STOP b startup\n1 CLEAR b\nEND a stopped\nEND b open\n",
  )
}

test "beside a silent sensor, an answer counts only if it's before the deadline" with scenarios {
  contents = """
    config 5 500 150 100 1 0
    zone a s
    zone b t
    sensor s 400:50:0 500:50:0 400:50:0 501:50:0 400:50:0
    sensor t
    """

  expected = """
    0 STOP a startup
    0 STOP b startup
    1 CLEAR a
    2 STOP a s=timeout
    3 CLEAR a
    4 STOP a s=timeout
    5 CLEAR a
    END a open
    END b stopped\n
    """

  expect_output(contents, expected)
}

test "a call that's pending at the deadline leaves nothing behind for the next round"
    with scenarios {
  contents = """
    config 4 500 150 100 1 0
    zone a s
    zone b t
    sensor s 0:50:0 500:fail 0:50:0 200:fail 200:200:0
    sensor t 0:50:0 silent 5000:50:0 400:50:0
    """

  expected = """
    0 STOP a startup
    0 STOP b startup
    1 CLEAR a
    1 CLEAR b
    2 STOP a s=timeout
    2 STOP b t=timeout
    3 CLEAR a
    4 STOP a s=wind
    4 CLEAR b
    END a stopped
    END b open\n
    """

  expect_output(contents, expected)
}

test "a run waits neither for its last deadline nor for a sensor in no zone" with scenarios {
  contents = """
    config 1 1000000000 150 100 1 0
    zone a s
    sensor s 200:50:0
    sensor spare silent
    """
  with_scenario(contents, () => {
    sim.set_max_delay(0ms)
    process = start_command("s.txt")
    expect process.wait_for_exit(1s) == 0
    expect process.stdout() == "0 STOP a startup\n1 CLEAR a\nEND a open\n"
  })
}

test "rounds that end early and rounds that reach their deadlines may follow each other"
    with scenarios {
  contents = """
    config 6 500 150 100 1 0
    zone a s
    zone b t
    sensor s 0:50:0 silent silent 200:50:0 0:fail 0:fail 100:50:0
    sensor t 200:50:0 200:50:0 0:fail 200:50:0 0:50:0 0:50:0
    """

  expected = """
    0 STOP a startup
    0 STOP b startup
    1 CLEAR a
    1 CLEAR b
    2 STOP a s=timeout
    4 CLEAR a
    5 STOP a s=failed
    6 CLEAR a
    6 STOP b t=timeout
    END a open
    END b stopped\n
    """

  expect_output(contents, expected)
}
