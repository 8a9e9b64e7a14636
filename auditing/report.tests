test "a report lists its findings, and sums up its gaps" {
  evidence = Evidence { pattern: :even, group: "a=new", seen: 9, expected: 50.0, surprise: 12.0 }
  gaps: List<Gap> = [
    Gap { topic: :link("a", "b"), visitors_needed: 9000.0 },
    Gap { topic: :split("b"), visitors_needed: 300.0 },
  ]

  findings: List<Finding> = [
    :layer_salt(["x", "y"]),
    :experiment_salt(["c", "a", "b"]),
    :miscount(Miscount { topic: :split("a"), evidence }),
  ]

  report = Report { visitors: 100, findings, gaps }
  expect "{report}" == """
    flawed, after 10 patterns of 100 visitors
    - these layers share a salt: x, y
    - these experiments share a salt: c, a, b
    - a is lopsided: 9 visitors got a=new, where 50.0 were expected (even numbers)
    - too few visitors for 2 checks: the independence of a and b needs 9000
    """
}
