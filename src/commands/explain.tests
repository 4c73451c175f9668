// The letter that explain prints.
import server/scenarios { CommandResult, run_command }
import ../helpers { prompt_rows, run_on_rows, with_tool }

test "explain tells one seller the whole story" with scenarios {
  expected = """
    == Çınar Kitap, on 2027-01-06 ==
    You have bronze, with a score of 58/72 (80.5%).
    The old system gives you bronze, with 84%.

                                    Orders  Earned  Possible
    shipped on time                     22      58        58
    not shipped on time                  1       0         2
    cancelled by the seller              1       0         6
    exempt, as the courier failed        1       0         0
    cancelled by the buyer               1       0         0
    not due yet                          1       0         0
    90 or more days old                  1       0         0
    caution, the same for everyone               0         6
    your score                                  58        72

    Held back by  Why                      Was due     Days old  Points lost
    S-1037        cancelled by the seller  2026-12-22        16            6
    S-1013        not shipped on time      2026-11-24        44            2
    Had the first 2 orders listed been shipped on time, you would have reached silver.
    Not held against you, as the courier failed: S-1052.

    23 more good orders today would earn silver, which takes 90%.

    """

  with_tool(() => {
    expect run_command("explain orders.csv --today 2027-01-06 --seller 'Çınar Kitap'")
      == CommandResult { stdout: expected }
  })
}

test "explain tells every seller, best first" with scenarios {
  with_tool(() => {
    output = run_command("explain orders.csv --today 2027-01-06").stdout
    expect output.lines().filter(line => line.starts_with("==")).join("\n") == """
      == Ege Zeytin, on 2027-01-06 ==
      == Çınar Kitap, on 2027-01-06 ==
      == Yıldız Halı, on 2027-01-06 ==
      == Işık Oyuncak, on 2027-01-06 ==
      """
  })
}

test "a seller is told that a fault cost the badge, if shipping it would have won it"
    with scenarios {
  others = """
    L1,Ege,2026-12-21 10:00,2026-12-25 12:00,,,
    L1,Zeki,2026-12-21 10:00,2026-12-25 12:00,,,
    X1,Zeki,2026-12-21 10:00,2026-12-25 12:00,,,yes
    P1,Zeki,2027-01-06 10:00,,,,
    """

  rows =
    prompt_rows(7, "G", "Ege", "2026-12-21") + prompt_rows(6, "G", "Zeki", "2026-12-21") + others

  expected = """
    == Ege, on 2027-01-06 ==
    You have no badge, with a score of 21/30 (70.0%).
    The old system gives you bronze, with 88%.

                                    Orders  Earned  Possible
    shipped on time                      7      21        21
    not shipped on time                  1       0         3
    caution, the same for everyone               0         6
    your score                                  21        30

    Held back by  Why                  Was due     Days old  Points lost
    L1            not shipped on time  2026-12-22        16            3
    Had the first order listed been shipped on time, you would have reached bronze.

    5 more good orders today would earn bronze, which takes 80%.

    == Zeki, on 2027-01-06 ==
    You have no badge, with a score of 18/27 (66.6%).
    The old system gives you no badge, with 75%.

                                    Orders  Earned  Possible
    shipped on time                      6      18        18
    not shipped on time                  1       0         3
    exempt, as the courier failed        1       0         0
    not due yet                          1       0         0
    caution, the same for everyone               0         6
    your score                                  18        27

    Held back by  Why                  Was due     Days old  Points lost
    L1            not shipped on time  2026-12-22        16            3
    Even with no faults, you would have too few recent orders for bronze.
    Not held against you, as the courier failed: X1.

    6 more good orders today would earn bronze, which takes 80%.

    """

  with_tool(() => {
    expect run_on_rows("explain", rows) == CommandResult { stdout: expected }
  })
}

test "a fault that's supposed shipped earns its own weight, whatever it lost" with scenarios {
  faults = """
    C1,Ada,2026-11-23 10:00,,2026-11-23 12:00,seller,
    L1,Ada,2026-12-21 10:00,2026-12-25 12:00,,,
    L2,Ada,2026-10-19 10:00,2026-10-23 12:00,,,
    L3,Ada,2026-11-24 10:00,2026-11-27 12:00,,,
    """

  rows =
    prompt_rows(6, "G", "Ada", "2026-12-21") + prompt_rows(4, "H", "Ada", "2026-11-23") + faults

  expected = """
    == Ada, on 2027-01-06 ==
    You have no badge, with a score of 26/42 (61.9%).
    The old system gives you no badge, with 63%.

                                    Orders  Earned  Possible
    shipped on time                     10      26        26
    not shipped on time                  3       0         6
    cancelled by the seller              1       0         4
    caution, the same for everyone               0         6
    your score                                  26        42

    Held back by  Why                      Was due     Days old  Points lost
    C1            cancelled by the seller  2026-11-24        44            4
    L1            not shipped on time      2026-12-22        16            3
    L3            not shipped on time      2026-11-25        43            2
    L2            not shipped on time      2026-10-20        79            1
    Had the first 3 orders listed been shipped on time, you would have reached bronze.

    13 more good orders today would earn bronze, which takes 80%.

    """

  with_tool(() => {
    expect run_on_rows("explain", rows) == CommandResult { stdout: expected }
  })
}
