// When a sensor's mean speed stops a zone (R13).
import server/scenarios
import ../main { expect_output }

test "a mean at MEAN stops a zone, and one a fraction below it doesn't" with scenarios {
  contents = """
    config 5 300 150 100 1 5000
    zone a s
    zone b s
    rating a 150 100 1 120 3
    sensor s 0:100:0 0:130:0 0:129:0 0:101:0 0:100:0
    """

  expected = """
    0 STOP a startup
    0 STOP b startup
    1 CLEAR a
    1 CLEAR b
    4 STOP a s=sustained
    5 CLEAR a
    END a open
    END b open\n
    """

  expect_output(contents, expected)
}

test "a gust stays in the mean until it leaves the window, and a lull isn't calm" with scenarios {
  contents = """
    config 9 300 150 100 1 5000
    zone long s
    zone short s
    rating short 150 100 2 120 3
    rating long 150 100 2 120 1000000000
    sensor s 0:100:0 0:100:0 0:400:0 0:60:0 0:60:0 0:60:0 0:60:0 0:60:0 0:60:0
    """

  expected = """
    0 STOP long startup
    0 STOP short startup
    2 CLEAR long
    2 CLEAR short
    3 STOP long s=wind
    3 STOP short s=wind
    7 CLEAR short
    9 CLEAR long
    END long open
    END short open\n
    """

  expect_output(contents, expected)
}

test "a late, failed or stale round takes a place in the window, and adds no speed" with scenarios {
  contents = """
    config 4 400 150 100 1 5000
    zone a p
    rating a 150 100 1 120 3
    zone b q
    rating b 150 100 1 120 3
    zone c r
    rating c 150 100 1 120 3
    zone d s
    rating d 150 100 1 120 3
    zone e t
    rating e 150 100 1 120 3
    sensor p 0:140:0 700:0:0 0:100:0 0:100:0
    sensor q 0:140:0 0:fail 0:fail 0:100:0 0:100:0
    sensor r 0:140:0 0:0:5001 0:100:0 0:100:0
    sensor s 0:139:0 0:900:5001 0:100:0 0:100:0
    sensor t 0:400:0 silent 0:100:0 0:100:0
    """

  expected = """
    0 STOP a startup
    0 STOP b startup
    0 STOP c startup
    0 STOP d startup
    0 STOP e startup
    3 CLEAR d
    4 CLEAR a
    4 CLEAR b
    4 CLEAR c
    4 CLEAR e
    END a open
    END b open
    END c open
    END d open
    END e open\n
    """

  expect_output(contents, expected)
}

test "a gust that comes too late is left out of the mean" with scenarios {
  contents = """
    config 3 500 150 100 1 0
    zone a s
    zone b t
    rating a 150 100 1 110 3
    rating b 150 100 1 110 3
    sensor s 0:100:0 300:149:0 0:100:0
    sensor t 0:100:0 600:149:0 0:100:0
    """

  expected = """
    0 STOP a startup
    0 STOP b startup
    1 CLEAR a
    1 CLEAR b
    2 STOP a s=sustained
    2 STOP b t=timeout
    3 CLEAR b
    END a stopped
    END b open\n
    """

  expect_output(contents, expected)
}

test "each sensor has its own mean, and an answer to a retry enters it" with scenarios {
  contents = """
    config 4 400 150 100 1 5000
    zone hoist mast gate
    zone roof top mast gate
    rating hoist 150 100 1 120 3
    rating roof 160 100 1 130 3
    sensor mast 0:0:0 0:fail 0:145:5000 0:145:0 0:100:0
    sensor gate 0:0:0 0:0:0 0:0:0 0:0:0
    sensor top 0:0:0 0:0:0 0:159:0 0:160:0
    """

  expected = """
    0 STOP hoist startup
    0 STOP roof startup
    1 CLEAR hoist
    1 CLEAR roof
    4 STOP hoist mast=sustained
    4 STOP roof mast=sustained,top=wind
    END hoist stopped
    END roof stopped\n
    """

  expect_output(contents, expected)
}

test "with a WINDOW of 1, the mean is that round's speed" with scenarios {
  contents = """
    config 5 300 150 100 1 0
    zone a s
    rating a 150 100 1 120 1
    sensor s 0:100:0 0:119:0 0:120:0 0:100:0 0:150:0
    """
  expect_output(
    contents,
    "0 STOP a startup\n1 CLEAR a\n3 STOP a s=sustained\n4 CLEAR a\n5 STOP a s=wind\nEND a stopped\n",
  )
}
