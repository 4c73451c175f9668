// The letter that explain prints.
import server/scenarios { CommandResult, run_command }
import ../helpers { prompt_rows, run_on_rows, with_tool }

test "explain tells one seller the whole story" with scenarios {
  expected = """
    == Çınar Kitap, on 2027-01-06 ==
    You have bronze, with a score of 58/72 (80.5%).
    The old system gives you bronze, with 84%.

                                    Orders  Earned  Possible
    shipped on time                     22      58        58
    not shipped on time                  1       0         2
    cancelled by the seller              1       0         6
    exempt, as the courier failed        1       0         0
    cancelled by the buyer               1       0         0
    not due yet                          1       0         0
    90 or more days old                  1       0         0
    caution, the same for everyone               0         6
    your score                                  58        72

    Held back by  Why                      Was due     Days old  Points lost
    S-1037        cancelled by the seller  2026-12-22        16            6
    S-1013        not shipped on time      2026-11-24        44            2
    Had the first 2 orders listed been shipped on time, you would have reached silver.
    Not held against you, as the courier failed: S-1052.

    23 more good orders today would earn silver, which takes 90%.

    """

  with_tool(() => {
    expect run_command("explain orders.csv --today 2027-01-06 --seller 'Çınar Kitap'")
      == CommandResult { stdout: expected }
  })
}

test "explain tells every seller, best first" with scenarios {
  with_tool(() => {
    output = run_command("explain orders.csv --today 2027-01-06").stdout
    expect output.lines().filter(line => line.starts_with("==")).join("\n") == """
      == Ege Zeytin, on 2027-01-06 ==
      == Çınar Kitap, on 2027-01-06 ==
      == Yıldız Halı, on 2027-01-06 ==
      == Işık Oyuncak, on 2027-01-06 ==
      """
  })
}

test "a seller is told that a fault cost the badge, if shipping it would have won it"
    with scenarios {
  others = """
    L1,Ege,2026-12-21 10:00,2026-12-25 12:00,,,
    L1,Zeki,2026-12-21 10:00,2026-12-25 12:00,,,
    X1,Zeki,2026-12-21 10:00,2026-12-25 12:00,,,yes
    P1,Zeki,2027-01-06 10:00,,,,
    """

  rows =
    prompt_rows(7, "G", "Ege", "2026-12-21") + prompt_rows(6, "G", "Zeki", "2026-12-21") + others

  expected = """
    == Ege, on 2027-01-06 ==
    You have no badge, with a score of 21/30 (70.0%).
    The old system gives you bronze, with 88%.

                                    Orders  Earned  Possible
    shipped on time                      7      21        21
    not shipped on time                  1       0         3
    caution, the same for everyone               0         6
    your score                                  21        30

    Held back by  Why                  Was due     Days old  Points lost
    L1            not shipped on time  2026-12-22        16            3
    Had the first order listed been shipped on time, you would have reached bronze.

    5 more good orders today would earn bronze, which takes 80%.

    == Zeki, on 2027-01-06 ==
    You have no badge, with a score of 18/27 (66.6%).
    The old system gives you no badge, with 75%.

                                    Orders  Earned  Possible
    shipped on time                      6      18        18
    not shipped on time                  1       0         3
    exempt, as the courier failed        1       0         0
    not due yet                          1       0         0
    caution, the same for everyone               0         6
    your score                                  18        27

    Held back by  Why                  Was due     Days old  Points lost
    L1            not shipped on time  2026-12-22        16            3
    Even with no faults, you would have too few recent orders for bronze.
    Not held against you, as the courier failed: X1.

    6 more good orders today would earn bronze, which takes 80%.

    """

  with_tool(() => {
    expect run_on_rows("explain", rows) == CommandResult { stdout: expected }
  })
}

test "a fault that's supposed shipped earns its own weight, whatever it lost" with scenarios {
  faults = """
    C1,Ada,2026-11-23 10:00,,2026-11-23 12:00,seller,
    L1,Ada,2026-12-21 10:00,2026-12-25 12:00,,,
    L2,Ada,2026-10-19 10:00,2026-10-23 12:00,,,
    L3,Ada,2026-11-24 10:00,2026-11-27 12:00,,,
    """

  rows =
    prompt_rows(6, "G", "Ada", "2026-12-21") + prompt_rows(4, "H", "Ada", "2026-11-23") + faults

  expected = """
    == Ada, on 2027-01-06 ==
    You have no badge, with a score of 26/42 (61.9%).
    The old system gives you no badge, with 63%.

                                    Orders  Earned  Possible
    shipped on time                     10      26        26
    not shipped on time                  3       0         6
    cancelled by the seller              1       0         4
    caution, the same for everyone               0         6
    your score                                  26        42

    Held back by  Why                      Was due     Days old  Points lost
    C1            cancelled by the seller  2026-11-24        44            4
    L1            not shipped on time      2026-12-22        16            3
    L3            not shipped on time      2026-11-25        43            2
    L2            not shipped on time      2026-10-20        79            1
    Had the first 3 orders listed been shipped on time, you would have reached bronze.

    13 more good orders today would earn bronze, which takes 80%.

    """

  with_tool(() => {
    expect run_on_rows("explain", rows) == CommandResult { stdout: expected }
  })
}

test "faults are weighed by their age, and listed for a seller with gold too" with scenarios {
  faults = """
    L29,Ege,2026-12-08 10:00,,,,
    L30,Ege,2026-12-07 10:00,,,,
    L59,Ege,2026-11-08 10:00,,,,
    L60,Ege,2026-11-07 10:00,,,,
    L89,Ege,2026-10-09 10:00,,,,
    L90,Ege,2026-10-08 10:00,,,,
    C1,Ege,2026-10-20 10:00,2026-10-20 12:00,2026-10-21 09:00,seller,
    B2,Ege,2026-11-23 10:00,,2026-11-25 09:00,buyer,
    B10,Ege,2026-11-23 10:00,,2026-11-25 09:00,buyer,
    L1,Altın,2026-12-21 10:00,2026-12-23 09:00,,,
    """

  rows =
    prompt_rows(6, "G", "Ege", "2026-12-21") + prompt_rows(57, "G", "Altın", "2026-12-21") + faults

  expected = """
    == Altın, on 2027-01-06 ==
    You have gold, with a score of 171/180 (95.0%).
    The old system gives you gold, with 98%.

                                    Orders  Earned  Possible
    shipped on time                     57     171       171
    not shipped on time                  1       0         3
    caution, the same for everyone               0         6
    your score                                 171       180

    Held back by  Why                  Was due     Days old  Points lost
    L1            not shipped on time  2026-12-22        16            3

    There's no higher badge.

    == Ege, on 2027-01-06 ==
    You have no badge, with a score of 18/39 (46.1%).
    The old system gives you no badge, with 32%.

                                    Orders  Earned  Possible
    shipped on time                      6      18        18
    not shipped on time                  7       0        13
    cancelled by the seller              1       0         2
    90 or more days old                  1       0         0
    caution, the same for everyone               0         6
    your score                                  18        39

    Held back by  Why                      Was due     Days old  Points lost
    L29           not shipped on time      2026-12-09        29            3
    L30           not shipped on time      2026-12-08        30            2
    B10           not shipped on time      2026-11-24        44            2
    B2            not shipped on time      2026-11-24        44            2
    L59           not shipped on time      2026-11-10        59            2
    C1            cancelled by the seller  2026-10-21        78            2
    L60           not shipped on time      2026-11-10        60            1
    L89           not shipped on time      2026-10-12        89            1
    Had the first 7 orders listed been shipped on time, you would have reached bronze.

    22 more good orders today would earn bronze, which takes 80%.

    """

  with_tool(() => {
    expect run_on_rows("explain", rows) == CommandResult { stdout: expected }
  })
}

test "a deadline allows for the 15:00 cutoff, weekends and holidays" with scenarios {
  rows = """
    A1,Ege,2026-10-28 14:59,2026-10-30 23:59,,,
    A2,Ege,2026-10-28 14:59,2026-10-31 00:00,,,
    A3,Ege,2026-10-28 15:00,2026-11-02 23:59,,,
    A4,Ege,2026-10-29 09:00,2026-11-03 09:00,,,
    A5,Ege,2026-12-31 16:00,2027-01-05 18:00,,,
    A6,Ege,2026-12-31 14:00,2027-01-05 09:00,,,
    """

  expected = """
    == Ege, on 2027-01-06 ==
    You have no badge, with a score of 5/16 (31.2%).
    The old system gives you no badge, with 50%.

                                    Orders  Earned  Possible
    shipped on time                      3       5         5
    not shipped on time                  3       0         5
    caution, the same for everyone               0         6
    your score                                   5        16

    Held back by  Why                  Was due     Days old  Points lost
    A6            not shipped on time  2027-01-04         6            3
    A4            not shipped on time  2026-11-02        69            1
    A2            not shipped on time  2026-10-30        70            1
    Even with no faults, you would have too few recent orders for bronze.

    13 more good orders today would earn bronze, which takes 80%.

    """

  with_tool(() => {
    expect run_on_rows("explain", rows) == CommandResult { stdout: expected }
  })
}
