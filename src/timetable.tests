import ./fixtures { railway, service, stopping }

test "each station lists its trains in order of time" {
  trains = [service("East", 2, 0, 1424), stopping(service("West", 0, 2, 1420), 1, 5, true)]
  expect of_all_stations(Schedule.of(railway([0, 500, 0, 0], trains))) == """
    A (km 0)
    Arrives  Departs  Train  From  To  Track
    starts   23:40    West   A     C   main
    00:04+1  ends     East   C     A   main

    B (km 10)
    Arrives  Departs  Train  From  To  Track
    23:50    23:55    West   A     C   loop
    passes   23:54    East   C     A   main

    C (km 20)
    Arrives  Departs  Train  From  To  Track
    starts   23:44    East   C     A   main
    00:05+1  ends     West   A     C   main

    D (km 30)
    No trains.

    """
}

test "a plan with a conflict is marked as a draft, and so are the trains in it" {
  trains = [service("P", 0, 1, 0), service("Q", 1, 0, 5), service("R", 0, 1, 100)]
  text = of_all_stations(Schedule.of(railway([0, 0], trains)))
  expect text.starts_with("DRAFT: this plan has 1 conflict.\n")
  expect text.count("main   conflict") == 4
}
