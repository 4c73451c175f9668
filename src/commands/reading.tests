// How the commands read a file: its times, its stray quotes, and the spellings of ids and names.
import csv
import unicode
import server/scenarios { CommandResult, run_command, write_file }
import ../helpers { example, prompt_rows, refusal, run_on_edited, run_on_rows, with_tool }

// These are all the characters that Unicode calls White_Space.
const spaces: List<Char> = (
  "\t\n\u{b}\u{c}\r \u{85}\u{a0}\u{1680}\u{2000}\u{2001}\u{2002}\u{2003}"
    + "\u{2004}\u{2005}\u{2006}\u{2007}\u{2008}\u{2009}\u{200a}\u{2028}\u{2029}\u{202f}\u{205f}\u{3000}"
).char_list()

// Another way to write the same text.
data Spelling { before: u8?, after: u8?, has_separate_accents: Bool }

fn Spelling.of_text(self, text: Str) -> Text {
  (left, right) = (padding(@before), padding(@after))
  if @has_separate_accents { "{left}{unicode.nfd(text)}{right}" } else { "{left}{text}{right}" }
}

fn padding(choice: u8?) -> Text { choice.map(at => "{spaces[Int(at) % spaces.size]}") else "" }

test "a shipping or cancelling with no time is at the end of its day" with scenarios {
  rows = """
    A1,Ege,2027-01-04 10:00,2027-01-04,,,
    A2,Ege,2027-01-06 23:59:59,2027-01-06,,,
    A3,Ege,2026-12-21 10:00,2026-12-22,,,
    A4,Ege,2026-12-21 10:00,2026-12-23,,,
    A5,Ege,2026-12-21 10:00,2026-12-22 09:00,2026-12-22,buyer,
    A6,Ege,2026-12-21 10:00,2026-12-22,2026-12-22 16:00,buyer,
    A7,Ege,2026-12-21 10:00,2026-12-22,2026-12-22,buyer,
    A8,Ege,2026-12-21 10:00,,2026-12-21,seller,
    """

  expected = """
    == Ege, on 2027-01-06 ==
    You have no badge, with a score of 15/30 (50.0%).
    The old system gives you no badge, with 55%.

                                    Orders  Earned  Possible
    shipped on time                      5      15        15
    not shipped on time                  1       0         3
    cancelled by the seller              1       0         6
    cancelled by the buyer               1       0         0
    caution, the same for everyone               0         6
    your score                                  15        30

    Held back by  Why                      Was due     Days old  Points lost
    A8            cancelled by the seller  2026-12-22        16            6
    A4            not shipped on time      2026-12-22        16            3
    Even with no faults, you would have too few recent orders for bronze.

    15 more good orders today would earn bronze, which takes 80%.

    """

  with_tool(() => {
    expect run_on_rows("explain", rows) == CommandResult { stdout: expected }
  })
}

test "an order that's placed at no known time refuses the file" with scenarios {
  rows = """
    A1,Ege,2026-12-21 00:00,2026-12-22 09:00,,,
    A2,Ege,2026-12-21,2026-12-23 09:00,,,
    """

  with_tool(() => {
    expect run_on_rows("compare", rows)
      == refusal(1, "placed_at: must have a time of day, on line 3")
  })
}

test "a written 00:00 is midnight" with scenarios {
  with_tool(() => {
    expect run_on_rows("compare", "A1,Ege,2027-01-04 10:00,2027-01-04 00:00,,,\n")
      == refusal(1, "shipped_at is before placed_at, on line 2")
  })
}

test "stray quotes in the ids can't hide a cancellation" with scenarios {
  rows = """
    "A1,Ege,2027-01-04 10:00,2027-01-04 12:00,,,
    A2,Ege,2027-01-04 10:00,,2027-01-04 12:00,seller,
    A3",Ege,2027-01-04 10:00,2027-01-04 12:00,,,
    A4,Ege,2027-01-04 10:00,2027-01-04 12:00,,,
    """

  with_tool(() => {
    expect run_on_rows("compare", rows)
      == refusal(1, "order_id: can't hold a line break, on line 2")
  })
}

test "stray quotes in the sellers can't merge two orders" with scenarios {
  rows = """
    A0,Ege,2027-01-04 10:00,2027-01-04 12:00,,,
    A1,"Ege,2027-01-04 10:00,2027-01-04 12:00,,,
    A2,Ege",2027-01-04 10:00,,2027-01-04 12:00,seller,
    """

  with_tool(() => {
    expect run_on_rows("compare", rows) == refusal(1, "seller: can't hold a line break, on line 3")
  })
}

test "a seller can't shed a fault through a no-break space or a separate cedilla" with scenarios {
  with_tool(() => {
    for name in ["Çınar Kitap\u{a0}", "C\u{327}ınar Kitap"] {
      expect run_on_edited("compare", "S-1037,Çınar Kitap", "S-1037,{name}")
        == run_command("compare orders.csv --today 2027-01-06")
    }
  })
}

test "an order can't be counted twice through a no-break space" with scenarios {
  with_tool(() => {
    expect run_on_edited("compare", "S-1003,", "S-1002\u{a0},")
      == refusal(1, "order S-1002 of line 3 is repeated, on line 4")
  })
}

test "an order can't be counted twice through an invisible character" with scenarios {
  rows = prompt_rows(7, "G", "Ege", "2026-12-21")
    + "G1\u{200e},Ege,2026-12-21 10:00,2026-12-21 16:00,,,\n"

  with_tool(() => {
    expect run_on_rows("compare", rows) == refusal(1, "order G1 of line 2 is repeated, on line 9")
  })
}

test "--seller finds a name that's written as it is in the file" with scenarios {
  with_tool(() => {
    expect run_on_edited("explain --seller 'Ege Zeytin '", "Ege Zeytin", "Ege Zeytin ")
      == run_command("explain --seller 'Ege Zeytin' orders.csv --today 2027-01-06")
  })
}

test "no spelling of a cell, a heading or --seller changes what's printed" (
  spellings: [Spelling; 11],
) with scenarios {
  // The ids get an accent, and the last row is blank. With 7 columns, each meets every spelling.
  plain = example.replace("S-", "Ş-") + ",,,,,,\n"
  var writer = csv.Writer.for_programs(',')
  for number, row in csv.rows(plain, ',') {
    for at, cell in row {
      writer.write_cell(spellings[(7 * number + at) % 11].of_text(cell))
    }

    writer.end_row()
  }

  with_tool(() => {
    write_file("plain.csv", plain)
    write_file("respelled.csv", writer.take_text())
    expect run_command("explain respelled.csv --today 2027-01-06")
      == run_command("explain plain.csv --today 2027-01-06")

    letter = run_command("explain plain.csv --today 2027-01-06 --seller 'Çınar Kitap'")
    name = spellings[0].of_text("Çınar Kitap")
    expect letter.stdout.contains("Ş-1037")
    expect run_command("explain respelled.csv --today 2027-01-06 --seller '{name}'") == letter
  })
}

test "an untidy export from a spreadsheet is read as it was meant" with scenarios {
  text = """
    \u{feff};;;;;;;
    courier_failed;note;seller;order_id;placed_at;shipped_at;cancelled_by;cancelled_at
    ;1,5 kg;Çınar Kitap;A1;2026-12-21 10:00;2026-12-21 16:00;;

    TRUE;;C\u{327}ınar Kitap;A2;2026-12-21T10:00;2026-12-25 16:00;;
    0;;Çınar Kitap\u{a0}; A3 ;2026-12-21 10:00:00;2026-12-25 16:00;;
    ;;çınar kitap;A1;2026-12-21 10:00;;;

    """

  expected = """
    == Çınar Kitap, on 2027-01-06 ==
    You have no badge, with a score of 3/12 (25.0%).
    The old system gives you no badge, with 33%.

                                    Orders  Earned  Possible
    shipped on time                      1       3         3
    not shipped on time                  1       0         3
    exempt, as the courier failed        1       0         0
    caution, the same for everyone               0         6
    your score                                   3        12

    Held back by  Why                  Was due     Days old  Points lost
    A3            not shipped on time  2026-12-22        16            3
    Even with no faults, you would have too few recent orders for bronze.
    Not held against you, as the courier failed: A2.

    11 more good orders today would earn bronze, which takes 80%.

    """

  with_tool(() => {
    write_file("export.csv", text.replace("\n", "\r\n"))
    expect run_command("explain export.csv --today 2027-01-06 --seller ' C\u{327}ınar Kitap'")
      == CommandResult { stdout: expected }
  })
}

test "--seller doesn't find a name that differs by a capital" with scenarios {
  with_tool(() => {
    expect run_on_rows("forecast --seller ege", prompt_rows(1, "G", "Ege", "2026-12-21"))
      == refusal(1, "the file has no seller named ege")
  })
}
