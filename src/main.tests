// These tests run the real main on a simulated machine.
import server/scenarios { CommandResult, run_command, start_command, write_file }

const pests = """
  cockroach, cockroaches, roach, roaches
  german cockroach, german cockroaches, german roach, german roaches, G roaches, B. germanica
  mouse, mice
  house mouse, house mice
  rat, rats
  norway rat, brown rat, brown rats
  ant, ants
  fly, flies
  drain fly, drain flies
  nest beetle, nest beetles
  no-see-um, no-see-ums
  """

const signs_and_equipment = """
  Signs: * droppings, * bait taken, signs of *
  Equipment: * trap, * traps, * bait, for *
  """

// The machine starts with the files "species" and "groups", which a test may write over.
fn with_tool(scene: fn()) {
  scenarios.run(
    main,
    autostart: false,
    files: [("species", pests), ("groups", signs_and_equipment)],
    scene,
  )
}

// Runs the tool on a file "notes", which has the usual first row and then `rows`.
fn tally(rows: Str, options: Str = "") -> CommandResult {
  write_file("notes", "site,date,note\n{rows}\n")
  run_command("--species species {options} notes")
}

fn success(stdout: Str) -> CommandResult { CommandResult { stdout } }

fn refusal(exit_code: u8, message: Str) -> CommandResult {
  CommandResult { exit_code, stderr: "pest-tally: {message}\n" }
}

test "the table has each site's counts by month" with scenarios {
  rows = """
    old  mill,2026-05-01,a dozen mice
    Old Mill,2026-04-30,two german cockroaches and one cockroach
    Cafe,2026-05-02,no mice
    """
  expected = """
    Site       Species           2026-04  2026-05  Total
    Cafe       mouse                   -        0      0
    Cafe       All species             -        0      0

    Old Mill   cockroach               1        0      1
    Old Mill   german cockroach        2        0      2
    Old Mill   mouse                   0       12     12
    Old Mill   All species             3       12     15

    All sites  cockroach               1        0      1
    All sites  german cockroach        2        0      2
    All sites  mouse                   0       12     12
    All sites  All species             3       12     15

    """
  with_tool(() => { expect tally(rows) == success(expected) })
}

test "the spec's example" with scenarios {
  note = "two german cockroaches in trap 4, several mice droppings, one cockroach near sink"
  input = "site,date,note\nMill,2026-04-01,\"{note}\"\nMill,2026-04-02,all clear\n"
  expected = """
    Site       Species           2026-04  Total
    Mill       cockroach               1      1
    Mill       german cockroach        2      2
    Mill       mouse                   1      1
    Mill       All species             4      4

    All sites  cockroach               1      1
    All sites  german cockroach        2      2
    All sites  mouse                   1      1
    All sites  All species             4      4

    Notes that mention no known species (1)
    line 3  Mill  2026-04-02  "all clear"

    Quantities that couldn't be read (1)
    line 2  Mill  2026-04-01  "several": mouse counted as 1

    """
  with_tool(() => {
    expect run_command("-s species -", input: input) == success(expected)
  })
}

test "--each-note adds every note's counts" with scenarios {
  input = "site,date,note\nMill,2026-04-02,2 mice and cockroaches\nCafe,2026-04-09,clear\n"
  added = """

    Counts in each note (2)
    line 2  Mill  2026-04-02  2 mouse, 1 cockroach
    line 3  Cafe  2026-04-09  no known species

    """
  with_tool(() => {
    plain = run_command("-s species -", input: input).stdout
    expect run_command("-s species - --each-note", input: input) == success(plain + added)
  })
}

test "an export with no notes has a total of zero" with scenarios {
  with_tool(() => {
    expect run_command("-s species -", input: "site,date,note\n")
      == success("Site       Species      Total\nAll sites  All species      0\n")
  })
}

test "columns may come in any order, times are ignored, and repeated rows all count"
    with scenarios {
  export = [
    "Tech,Notes,DATE,Site\r\n",
    "T1,2 rats,2027-01-01T00:30:00+02:00,old  mill\r\n",
    "T1,3 mice,2026-12-31 23:50,Old Mill\r\n",
    ",,,\r\n",
    "T1,3 mice,2026-12-31 23:50,Old Mill\r\n",
    "T2,no rats,2027-01-05,Cafe\r\n",
  ]
  expected = """
    Site       Species      2026-12  2027-01  Total
    Cafe       rat                -        0      0
    Cafe       All species        -        0      0

    Old Mill   mouse              6        0      6
    Old Mill   rat                0        2      2
    Old Mill   All species        6        2      8

    All sites  mouse              6        0      6
    All sites  rat                0        2      2
    All sites  All species        6        2      8

    """
  with_tool(() => {
    write_file("notes", export.join(""))
    expect run_command("--species species notes") == success(expected)
  })
}

test "bad input stops the run before anything is printed" with scenarios {
  with_tool(() => {
    input = "site,date,note\nMill,2026-04-01,mouse\nMill,April,mouse"
    expect run_command("-s species -", input: input)
      == refusal(1, "standard input: line 3: \"April\" isn't a date such as 2026-04-30")
    expect tally("Mill,2026-04-01,2 mice\nMill,2026-02-30,a rat")
      == refusal(1, "notes: line 3: \"2026-02-30\" isn't a date such as 2026-04-30")
    write_file("twice", "rat\nRat")
    expect run_command("-s twice -")
      == refusal(1, "twice: line 2: \"Rat\" is already a name for rat")
    write_file("latin", [u8(0xe9)])
    expect run_command("-s species latin") == refusal(1, "latin: the text isn't UTF-8")
    expect run_command("-s species missing") == refusal(2, "missing: no such file or folder")
    expect run_command("species").exit_code == 2
  })
}

test "a refusal says what's wrong, and where" with scenarios {
  with_tool(() => {
    expect run_command("-s species -", input: "site,date,note\n,2026-04-01,mouse")
      == refusal(1, "standard input: line 2: the site is blank")
    expect run_command("-s species -", input: "site,note\n") == refusal(
      1,
      "standard input: the first row has no \"date\" column. It needs site, date and note",
    )

    write_file("empty", "# nothing yet\n")
    expect run_command("-s empty -") == refusal(1, "empty: the list has no species")
    write_file("list", "rat\nmouse; mice")
    expect run_command("-s list -") == refusal(
      1,
      "list: line 2: \"mouse; mice\" isn't a name. Names have letters, and commas go between them",
    )
  })
}

test "a reader that goes away ends the tool with 141" with scenarios {
  with_tool(() => {
    write_file("notes", "site,date,note\n")
    process = start_command("-s species notes")
    process.close_output()
    expect process.wait_for_exit(1m) == 141
  })
}

test "the longest name wins, and only whole words match" with scenarios {
  rows = """
    Mill,2026-04-01,black rat snake
    Mill,2026-04-02,2 rat snake and a snake
    Mill,2026-04-03,twenty two-spotted mites
    Mill,2026-04-04,"3 B. germanica, 2 cockroaches"
    Mill,2026-04-05,Grate cleaned
    """
  expected = """
    Site       Species           2026-04  Total
    Mill       cockroach               2      2
    Mill       german cockroach        3      3
    Mill       black rat               1      1
    Mill       rat snake               2      2
    Mill       snake                   1      1
    Mill       two-spotted mite       20     20
    Mill       All species            29     29

    All sites  cockroach               2      2
    All sites  german cockroach        3      3
    All sites  black rat               1      1
    All sites  rat snake               2      2
    All sites  snake                   1      1
    All sites  two-spotted mite       20     20
    All sites  All species            29     29

    Notes that mention no known species (1)
    line 6  Mill  2026-04-05  "Grate cleaned"

    Counts in each note (5)
    line 2  Mill  2026-04-01  1 black rat
    line 3  Mill  2026-04-02  2 rat snake, 1 snake
    line 4  Mill  2026-04-03  20 two-spotted mite
    line 5  Mill  2026-04-04  3 german cockroach, 2 cockroach
    line 6  Mill  2026-04-05  no known species

    """
  with_tool(() => {
    write_file(
      "species",
      "{pests}\nblack rat\nrat snake\nsnake\ntwo-spotted mite, two-spotted mites",
    )
    expect tally(rows, "--each-note") == success(expected)
  })
}

test "a quantity is counted if it's one exact number, and otherwise listed" with scenarios {
  rows = """
    Mill,2026-04-01,a hundred and two mice and a pair of rats
    Mill,2026-04-02,"1,200 roaches, 3x mice"
    Mill,2026-04-03,two or three rats
    Mill,2026-04-04,2 - 3 mice
    Mill,2026-04-05,Caught 3. Mouse by door
    Mill,2026-04-06,99999999999999999999 roaches
    Mill,2026-04-07,neither mice nor rats
    Mill,2026-04-08,no bait left as mice ate it
    """
  expected = """
    Site       Species      2026-04  Total
    Mill       cockroach       1201   1201
    Mill       mouse            110    110
    Mill       rat                3      3
    Mill       All species     1314   1314

    All sites  cockroach       1201   1201
    All sites  mouse            110    110
    All sites  rat                3      3
    All sites  All species     1314   1314

    Quantities that couldn't be read (3)
    line 4  Mill  2026-04-03  "two or three": rat counted as 1
    line 7  Mill  2026-04-06  "99999999999999999999": cockroach counted as 1
    line 9  Mill  2026-04-08  "no": mouse counted as 1

    Numbers to check, which weren't next to a species (2)
    line 5  Mill  2026-04-04  "2": applied to no species
    line 6  Mill  2026-04-05  "3": applied to no species

    Counts in each note (8)
    line 2  Mill  2026-04-01  102 mouse, 2 rat
    line 3  Mill  2026-04-02  1200 cockroach, 3 mouse
    line 4  Mill  2026-04-03  1 rat
    line 5  Mill  2026-04-04  3 mouse
    line 6  Mill  2026-04-05  1 mouse
    line 7  Mill  2026-04-06  1 cockroach
    line 8  Mill  2026-04-07  0 mouse, 0 rat
    line 9  Mill  2026-04-08  1 mouse

    """
  with_tool(() => { expect tally(rows, "--each-note") == success(expected) })
}

test "trap codes that begin with a unit aren't counted as animals" with scenarios {
  rows = """
    Mill,2026-04-01,ST4 mouse droppings
    Mill,2026-04-02,FT12 flies
    Mill,2026-04-03,G12 mice
    Mill,2026-04-04,M3 2 rats
    Mill,2026-04-05,"ST4, x3 mice"
    Mill,2026-04-06,3 in FT12 were flies
    """
  expected = """
    Site       Species      2026-04  Total
    Mill       mouse              5      5
    Mill       rat                2      2
    Mill       fly                4      4
    Mill       All species       11     11

    All sites  mouse              5      5
    All sites  rat                2      2
    All sites  fly                4      4
    All sites  All species       11     11

    Quantities that couldn't be read (3)
    line 2  Mill  2026-04-01  "ST4": mouse counted as 1
    line 3  Mill  2026-04-02  "FT12": fly counted as 1
    line 4  Mill  2026-04-03  "G12": mouse counted as 1

    Numbers to check, which weren't next to a species (1)
    line 7  Mill  2026-04-06  "3": fly counted as 3

    Counts in each note (6)
    line 2  Mill  2026-04-01  1 mouse
    line 3  Mill  2026-04-02  1 fly
    line 4  Mill  2026-04-03  1 mouse
    line 5  Mill  2026-04-04  2 rat
    line 6  Mill  2026-04-05  3 mouse
    line 7  Mill  2026-04-06  3 fly

    """
  with_tool(() => { expect tally(rows, "--each-note") == success(expected) })
}

test "pounds, grams and minutes aren't counted as animals" with scenarios {
  rows = """
    Mill,2026-04-01,Used 5 lb rat bait
    Mill,2026-04-02,Applied 15 grams for roaches
    Mill,2026-04-03,Within 10 minutes saw mice
    Mill,2026-04-04,Used 5 kg rat bait
    """
  expected = """
    Site       Species      2026-04  Total
    Mill       cockroach          1      1
    Mill       mouse              1      1
    Mill       rat                2      2
    Mill       All species        4      4

    All sites  cockroach          1      1
    All sites  mouse              1      1
    All sites  rat                2      2
    All sites  All species        4      4

    Counts in each note (4)
    line 2  Mill  2026-04-01  1 rat
    line 3  Mill  2026-04-02  1 cockroach
    line 4  Mill  2026-04-03  1 mouse
    line 5  Mill  2026-04-04  1 rat

    """
  with_tool(() => { expect tally(rows, "--each-note") == success(expected) })
}

test "a unit is read in any case, with or without a space" with scenarios {
  rows = """
    Mill,2026-04-01,Applied 30g gel for roaches
    Mill,2026-04-02,Applied 30 G gel bait for roaches
    Mill,2026-04-03,Sprayed 1.5 Gallons for ants
    Mill,2026-04-04,"Sprayed twenty-five litres, 12 ants seen"
    Mill,2026-04-05,200 sq ft ants
    Mill,2026-04-06,2 fl oz for flies
    Mill,2026-04-07,"Temp 72F, ants at door"
    Mill,2026-04-08,Temp 22 C ants at door
    """
  expected = """
    Site       Species      2026-04  Total
    Mill       cockroach          2      2
    Mill       ant               16     16
    Mill       fly                1      1
    Mill       All species       19     19

    All sites  cockroach          2      2
    All sites  ant               16     16
    All sites  fly                1      1
    All sites  All species       19     19

    Counts in each note (8)
    line 2  Mill  2026-04-01  1 cockroach
    line 3  Mill  2026-04-02  1 cockroach
    line 4  Mill  2026-04-03  1 ant
    line 5  Mill  2026-04-04  12 ant
    line 6  Mill  2026-04-05  1 ant
    line 7  Mill  2026-04-06  1 fly
    line 8  Mill  2026-04-07  1 ant
    line 9  Mill  2026-04-08  1 ant

    """
  with_tool(() => { expect tally(rows, "--each-note") == success(expected) })
}

test "a unit inside a listed name is part of the name" with scenarios {
  rows = """
    Mill,2026-04-01,5 G roaches
    Mill,2026-04-02,5 g gel for 7 G roaches
    Mill,2026-04-03,two 1 lb rats
    """
  expected = """
    Site       Species           2026-04  Total
    Mill       german cockroach       12     12
    Mill       rat                     2      2
    Mill       All species            14     14

    All sites  german cockroach       12     12
    All sites  rat                     2      2
    All sites  All species            14     14

    Counts in each note (3)
    line 2  Mill  2026-04-01  5 german cockroach
    line 3  Mill  2026-04-02  7 german cockroach
    line 4  Mill  2026-04-03  2 rat

    """
  with_tool(() => { expect tally(rows, "--each-note") == success(expected) })
}

test "a number before any other word is a quantity" with scenarios {
  rows = """
    Mill,2026-04-01,3 large rats
    Mill,2026-04-02,4 bags rat bait
    Mill,2026-04-03,6 grey mice in yard
    Mill,2026-04-04,In the yard 2 rats
    Mill,2026-04-05,"Used 5 lb, 3 mice seen"
    """
  expected = """
    Site       Species      2026-04  Total
    Mill       mouse              9      9
    Mill       rat                9      9
    Mill       All species       18     18

    All sites  mouse              9      9
    All sites  rat                9      9
    All sites  All species       18     18

    Counts in each note (5)
    line 2  Mill  2026-04-01  3 rat
    line 3  Mill  2026-04-02  4 rat
    line 4  Mill  2026-04-03  6 mouse
    line 5  Mill  2026-04-04  2 rat
    line 6  Mill  2026-04-05  3 mouse

    """
  with_tool(() => { expect tally(rows, "--each-note") == success(expected) })
}

test "measures are neither in the table nor in the lists" with scenarios {
  rows = """
    Cafe,2026-04-02,Placed 4 lbs of bait for rats. 2 dead rats 20 m from dock
    Cafe,2026-05-02,Sprayed 2 gal
    Mill,2026-05-09,"3 nights of mice, several ants on a 6 foot trail"
    """
  expected = """
    Site       Species      2026-04  2026-05  Total
    Cafe       rat                3        0      3
    Cafe       All species        3        0      3

    Mill       mouse              -        1      1
    Mill       ant                -        1      1
    Mill       All species        -        2      2

    All sites  mouse              0        1      1
    All sites  rat                3        0      3
    All sites  ant                0        1      1
    All sites  All species        3        2      5

    Notes that mention no known species (1)
    line 3  Cafe  2026-05-02  "Sprayed 2 gal"

    Quantities that couldn't be read (1)
    line 4  Mill  2026-05-09  "several": ant counted as 1

    Counts in each note (3)
    line 2  Cafe  2026-04-02  1 rat, 2 rat
    line 3  Cafe  2026-05-02  no known species
    line 4  Mill  2026-05-09  1 mouse, 1 ant

    """
  with_tool(() => { expect tally(rows, "--each-note") == success(expected) })
}

test "areas and volumes aren't counted as animals" with scenarios {
  rows = """
    Mill,2026-04-01,Fogged 500 m3 flies
    Mill,2026-04-02,Treated 200 ft2 for ants
    Mill,2026-04-03,20m2 ants
    Mill,2026-04-04,"TREATED 20 M2, 12 ANTS"
    Mill,2026-04-05,1.5 yd3 rat burrow
    Mill,2026-04-06,M2 mice
    Mill,2026-04-07,3 M2 mice
    """
  expected = """
    Site       Species      2026-04  Total
    Mill       mouse              2      2
    Mill       rat                1      1
    Mill       ant               14     14
    Mill       fly                1      1
    Mill       All species       18     18

    All sites  mouse              2      2
    All sites  rat                1      1
    All sites  ant               14     14
    All sites  fly                1      1
    All sites  All species       18     18

    Quantities that couldn't be read (1)
    line 7  Mill  2026-04-06  "M2": mouse counted as 1

    Counts in each note (7)
    line 2  Mill  2026-04-01  1 fly
    line 3  Mill  2026-04-02  1 ant
    line 4  Mill  2026-04-03  1 ant
    line 5  Mill  2026-04-04  12 ant
    line 6  Mill  2026-04-05  1 rat
    line 7  Mill  2026-04-06  1 mouse
    line 8  Mill  2026-04-07  1 mouse

    """
  with_tool(() => { expect tally(rows, "--each-note") == success(expected) })
}

test "a number before a code that begins with a unit is counted, and listed" with scenarios {
  rows = """
    Mill,2026-04-01,Used 5 lb-3 mice
    Mill,2026-04-02,3 ST4 mice
    Mill,2026-04-03,3 B12 mice
    Mill,2026-04-04,4 m25 rats
    Mill,2026-04-05,5 kg-10 kg rat bait
    """
  expected = """
    Site       Species      2026-04  Total
    Mill       mouse             11     11
    Mill       rat                5      5
    Mill       All species       16     16

    All sites  mouse             11     11
    All sites  rat                5      5
    All sites  All species       16     16

    Numbers to check, which weren't next to a species (3)
    line 2  Mill  2026-04-01  "5": mouse counted as 5
    line 3  Mill  2026-04-02  "3": mouse counted as 3
    line 5  Mill  2026-04-04  "4": rat counted as 4

    Counts in each note (5)
    line 2  Mill  2026-04-01  5 mouse
    line 3  Mill  2026-04-02  3 mouse
    line 4  Mill  2026-04-03  3 mouse
    line 5  Mill  2026-04-04  4 rat
    line 6  Mill  2026-04-05  1 rat

    """
  with_tool(() => { expect tally(rows, "--each-note") == success(expected) })
}

test "a list with a second name in brackets, or after a slash, is refused" with scenarios {
  row = "Mill,2026-04-01,one german cockroach and a mouse"
  with_brackets = """
    cockroach, cockroaches
    german cockroach (Blattella germanica), german cockroaches
    mouse, mice
    """
  advice = "has a bracket or a slash. Put commas between names, and # before a comment"
  with_tool(() => {
    write_file("species", with_brackets)
    expect tally(row)
      == refusal(1, "species: line 2: \"german cockroach (Blattella germanica)\" {advice}")
    write_file("species", "cockroach, cockroaches\nrat, rats\nmouse/mice\n")
    expect tally(row) == refusal(1, "species: line 3: \"mouse/mice\" {advice}")
  })
}

test "a name runs over one line break, but not over a blank line" with scenarios {
  list = """
    cockroach, c/roach, c/roaches  # Blattodea (any), UK/AU spelling
    mouse, mice
    house mouse, house mice
    """
  rows = """
    Mill,2026-04-01,"Checked the house\n\nMouse seen"
    Mill,2026-04-02,"2 house\r\nmice"
    Mill,2026-04-03,"3 c/roaches in the house\r\n \r\nmice too"
    """
  expected = """
    Site       Species      2026-04  Total
    Mill       cockroach          3      3
    Mill       mouse              2      2
    Mill       house mouse        2      2
    Mill       All species        7      7

    All sites  cockroach          3      3
    All sites  mouse              2      2
    All sites  house mouse        2      2
    All sites  All species        7      7

    Counts in each note (3)
    line 2  Mill  2026-04-01  1 mouse
    line 5  Mill  2026-04-02  2 house mouse
    line 7  Mill  2026-04-03  3 cockroach, 1 mouse

    """
  with_tool(() => {
    write_file("species", list)
    expect tally(rows, "--each-note") == success(expected)
  })
}

test "neither twenty first nor 1/2 a dozen is a count" with scenarios {
  rows = """
    Mill,2026-04-01,twenty first floor mice
    Mill,2026-04-02,Three first instar roaches
    Mill,2026-04-03,"Thirty second floor, ants"
    Mill,2026-04-04,1/2 a dozen mice
    Mill,2026-04-05,half a dozen rats
    Mill,2026-04-06,4/12 a dozen flies
    """
  expected = """
    Site       Species      2026-04  Total
    Mill       cockroach          3      3
    Mill       mouse              2      2
    Mill       rat                6      6
    Mill       ant                1      1
    Mill       fly               12     12
    Mill       All species       24     24

    All sites  cockroach          3      3
    All sites  mouse              2      2
    All sites  rat                6      6
    All sites  ant                1      1
    All sites  fly               12     12
    All sites  All species       24     24

    Quantities that couldn't be read (4)
    line 2  Mill  2026-04-01  "twenty first": mouse counted as 1
    line 4  Mill  2026-04-03  "Thirty second": ant counted as 1
    line 5  Mill  2026-04-04  "1/2 a dozen": mouse counted as 1
    line 7  Mill  2026-04-06  "4/12": applied to no species

    Counts in each note (6)
    line 2  Mill  2026-04-01  1 mouse
    line 3  Mill  2026-04-02  3 cockroach
    line 4  Mill  2026-04-03  1 ant
    line 5  Mill  2026-04-04  1 mouse
    line 6  Mill  2026-04-05  6 rat
    line 7  Mill  2026-04-06  12 fly

    """
  with_tool(() => { expect tally(rows, "--each-note") == success(expected) })
}

test "a file with both a note and a notes column is refused" with scenarios {
  with_tool(() => {
    write_file("notes", "site,date,Note,Notes\nMill,2026-04-01,Routine visit,3 rats\n")
    expect run_command("-s species notes") == refusal(
      1,
      "notes: the first row has both a \"note\" and a \"notes\" column. Keep just one",
    )
  })
}

test "each group has a table, with all the sites and months" with scenarios {
  rows = """
    Cafe,2026-04-02,Replaced 6 mouse traps. 2 mice in trap 4
    Cafe,2026-05-06,"20 mouse droppings behind fryer, 3 german roaches on monitor"
    Mill,2026-05-11,Treated perimeter for ants
    Mill,2026-05-18,Door seal fixed
    """
  expected = """
    Site       Species           2026-04  2026-05  Total
    Cafe       german cockroach        0        3      3
    Cafe       mouse                   2        0      2
    Cafe       All species             2        3      5

    Mill       All species             -        0      0

    All sites  german cockroach        0        3      3
    All sites  mouse                   2        0      2
    All sites  All species             2        3      5

    Signs
    Site       Species      2026-04  2026-05  Total
    Cafe       mouse              0       20     20
    Cafe       All species        0       20     20

    Mill       All species        -        0      0

    All sites  mouse              0       20     20
    All sites  All species        0       20     20

    Equipment
    Site       Species      2026-04  2026-05  Total
    Cafe       mouse              6        0      6
    Cafe       All species        6        0      6

    Mill       ant                -        1      1
    Mill       All species        -        1      1

    All sites  mouse              6        0      6
    All sites  ant                0        1      1
    All sites  All species        6        1      7

    Notes that mention no known species (1)
    line 5  Mill  2026-05-18  "Door seal fixed"

    """
  with_tool(() => { expect tally(rows, "--groups groups") == success(expected) })
}

test "a groups file that can't be used stops the run, and the message gives its line"
    with scenarios {
  row = "Mill,2026-04-01,Rat bait taken"
  with_tool(() => {
    for (file, problem) in [
      (
        "Signs: * droppings, * bait taken\n# Ours\nEquipment: * trap, * Bait-Taken\n",
        "line 3: \"* Bait-Taken\" is already in Signs",
      ),
      (
        "Signs: * droppings\nEquipment: * bait, mouse traps\n",
        "line 2: \"mouse traps\" isn't a phrase. "
          + "Phrases have words of letters and one *, first or last, and commas go between them",
      ),
      ("\n* droppings", "line 2: there's no title. Start with one and a colon, as in \"Signs:\""),
      ("Signs:", "line 1: there's no phrase after the title"),
      ("# None yet", "the file has no groups"),
    ] {
      write_file("groups", file)
      expect tally(row, "--groups groups") == refusal(1, "groups: {problem}")
    }

    write_file("latin", [u8(0xe9)])
    expect run_command("-s species --groups latin notes")
      == refusal(1, "latin: the text isn't UTF-8")
    expect run_command("-s species --groups missing notes")
      == refusal(2, "missing: no such file or folder")
  })
}

test "a title can't send escapes to the terminal" with scenarios {
  with_tool(() => {
    write_file("groups", "Kit\u{1b}[2J: * trap")
    printed = tally("Mill,2026-04-01,few rat trap", "--groups groups --each-note").stdout
    expect printed.contains("\nKit\u{fffd}[2J\n") and not printed.contains("\u{1b}")
  })
}

test "a phrase after the name wins, then the longest, and the lists give its title" with scenarios {
  rows = """
    Mill,2026-04-01,Rat bait taken
    Mill,2026-04-02,Rat bait replaced
    Mill,2026-04-03,Checked for mouse droppings
    Mill,2026-04-04,Signs of mouse traps being moved
    Mill,2026-04-05,2 GERMAN ROACH-TRAPS
    Mill,2026-04-06,Signs of rats
    """
  expected = """
    Site       Species      2026-04  Total
    Mill       All species        0      0

    All sites  All species        0      0

    Signs
    Site       Species      2026-04  Total
    Mill       mouse              1      1
    Mill       rat                2      2
    Mill       All species        3      3

    All sites  mouse              1      1
    All sites  rat                2      2
    All sites  All species        3      3

    Equipment
    Site       Species           2026-04  Total
    Mill       german cockroach        2      2
    Mill       mouse                   1      1
    Mill       rat                     1      1
    Mill       All species             4      4

    All sites  german cockroach        2      2
    All sites  mouse                   1      1
    All sites  rat                     1      1
    All sites  All species             4      4

    Counts in each note (6)
    line 2  Mill  2026-04-01  1 rat (Signs)
    line 3  Mill  2026-04-02  1 rat (Equipment)
    line 4  Mill  2026-04-03  1 mouse (Signs)
    line 5  Mill  2026-04-04  1 mouse (Equipment)
    line 6  Mill  2026-04-05  2 german cockroach (Equipment)
    line 7  Mill  2026-04-06  1 rat (Signs)

    """
  with_tool(() => {
    expect tally(rows, "--groups groups --each-note") == success(expected)
  })
}

test "a phrase only matches beside the name, in its clause and outside other names" with scenarios {
  rows = """
    Mill,2026-04-01,"2 mice, trap reset"
    Mill,2026-04-02,Mouse trapped
    Mill,2026-04-03,"3 rats\nBait replaced"
    Mill,2026-04-04,Signs of 2 rats
    Mill,2026-04-05,rat and mouse droppings
    Mill,2026-04-06,1 mouse nest beetle too
    Mill,2026-04-07,"Rat bait, taken away"
    """
  expected = """
    Site       Species      2026-04  Total
    Mill       mouse              4      4
    Mill       rat                6      6
    Mill       nest beetle        1      1
    Mill       All species       11     11

    All sites  mouse              4      4
    All sites  rat                6      6
    All sites  nest beetle        1      1
    All sites  All species       11     11

    Signs
    Site       Species      2026-04  Total
    Mill       mouse              1      1
    Mill       All species        1      1

    All sites  mouse              1      1
    All sites  All species        1      1

    Equipment
    Site       Species      2026-04  Total
    Mill       rat                1      1
    Mill       All species        1      1

    All sites  rat                1      1
    All sites  All species        1      1

    Counts in each note (7)
    line 2  Mill  2026-04-01  2 mouse
    line 3  Mill  2026-04-02  1 mouse
    line 4  Mill  2026-04-03  3 rat
    line 6  Mill  2026-04-04  2 rat
    line 7  Mill  2026-04-05  1 rat, 1 mouse (Signs)
    line 8  Mill  2026-04-06  1 mouse, 1 nest beetle
    line 9  Mill  2026-04-07  1 rat (Equipment)

    """
  with_tool(() => {
    write_file("groups", "{signs_and_equipment}\nSigns: * nest")
    expect tally(rows, "--groups groups --each-note") == success(expected)
  })
}

test "groups come in the file's order, even if nothing matched" with scenarios {
  file = """
    # For the audit
    Found dead: dead *  # any species

    Nests: * nest
    FOUND DEAD: * carcasses, Dead *
    """
  rows = """
    Cafe,2026-04-02,3 dead rats and a rat
    Mill,2026-05-02,Two mouse carcasses
    """
  expected = """
    Site       Species      2026-04  2026-05  Total
    Cafe       rat                1        -      1
    Cafe       All species        1        -      1

    Mill       All species        -        0      0

    All sites  rat                1        0      1
    All sites  All species        1        0      1

    Found dead
    Site       Species      2026-04  2026-05  Total
    Cafe       rat                3        -      3
    Cafe       All species        3        -      3

    Mill       mouse              -        2      2
    Mill       All species        -        2      2

    All sites  mouse              0        2      2
    All sites  rat                3        0      3
    All sites  All species        3        2      5

    Nests
    Site       Species      2026-04  2026-05  Total
    Cafe       All species        0        -      0

    Mill       All species        -        0      0

    All sites  All species        0        0      0

    Counts in each note (2)
    line 2  Cafe  2026-04-02  3 rat (Found dead), 1 rat
    line 3  Mill  2026-05-02  2 mouse (Found dead)

    """
  with_tool(() => {
    write_file("groups", file)
    expect tally(rows, "--groups groups --each-note") == success(expected)
  })
}

test "a mention takes its count to its group, and the lists keep their entries" with scenarios {
  rows = """
    Mill,2026-04-01,6 mouse traps had mice
    Mill,2026-04-02,several mouse droppings
    Mill,2026-04-03,No signs of rats
    Mill,2026-04-04,Used 5 lb rat bait
    Mill,2026-04-05,"12 traps, mouse droppings seen"
    """
  expected = """
    Site       Species      2026-04  Total
    Mill       mouse              1      1
    Mill       All species        1      1

    All sites  mouse              1      1
    All sites  All species        1      1

    Signs
    Site       Species      2026-04  Total
    Mill       mouse             13     13
    Mill       rat                0      0
    Mill       All species       13     13

    All sites  mouse             13     13
    All sites  rat                0      0
    All sites  All species       13     13

    Equipment
    Site       Species      2026-04  Total
    Mill       mouse              6      6
    Mill       rat                1      1
    Mill       All species        7      7

    All sites  mouse              6      6
    All sites  rat                1      1
    All sites  All species        7      7

    Quantities that couldn't be read (1)
    line 3  Mill  2026-04-02  "several": mouse (Signs) counted as 1

    Numbers to check, which weren't next to a species (1)
    line 6  Mill  2026-04-05  "12": mouse (Signs) counted as 12

    Notes to check, where a group may hide animals (1)
    line 6  Mill  2026-04-05  "12 traps, mouse droppings seen"

    Counts in each note (5)
    line 2  Mill  2026-04-01  6 mouse (Equipment), 1 mouse
    line 3  Mill  2026-04-02  1 mouse (Signs)
    line 4  Mill  2026-04-03  0 rat (Signs)
    line 5  Mill  2026-04-04  1 rat (Equipment)
    line 6  Mill  2026-04-05  12 mouse (Signs)

    """
  with_tool(() => {
    expect tally(rows, "--groups groups --each-note") == success(expected)
  })
}

test "a note is listed once if a group may hide its animals" with scenarios {
  rows = """
    Mill,2026-04-01,2 mice trap 4
    Mill,2026-04-02,Caught 2 in mouse trap
    Mill,2026-04-03,rat trap #7 and mouse trap B4
    Mill,2026-04-04,Set a new mouse trap
    Mill,2026-04-05,"Set 3 mouse traps, 4 rats seen"
    Mill,2026-04-06,2 signs of rats
    Mill,2026-04-07,3 large rats
    """
  expected = """
    Site       Species      2026-04  Total
    Mill       rat                7      7
    Mill       All species        7      7

    All sites  rat                7      7
    All sites  All species        7      7

    Signs
    Site       Species      2026-04  Total
    Mill       rat                2      2
    Mill       All species        2      2

    All sites  rat                2      2
    All sites  All species        2      2

    Equipment
    Site       Species      2026-04  Total
    Mill       mouse              9      9
    Mill       rat                1      1
    Mill       All species       10     10

    All sites  mouse              9      9
    All sites  rat                1      1
    All sites  All species       10     10

    Quantities that couldn't be read (1)
    line 4  Mill  2026-04-03  "#7": mouse (Equipment) counted as 1

    Notes to check, where a group may hide animals (3)
    line 2  Mill  2026-04-01  "2 mice trap 4"
    line 3  Mill  2026-04-02  "Caught 2 in mouse trap"
    line 4  Mill  2026-04-03  "rat trap #7 and mouse trap B4"

    Counts in each note (7)
    line 2  Mill  2026-04-01  2 mouse (Equipment)
    line 3  Mill  2026-04-02  2 mouse (Equipment)
    line 4  Mill  2026-04-03  1 rat (Equipment), 1 mouse (Equipment)
    line 5  Mill  2026-04-04  1 mouse (Equipment)
    line 6  Mill  2026-04-05  3 mouse (Equipment), 4 rat
    line 7  Mill  2026-04-06  2 rat (Signs)
    line 8  Mill  2026-04-07  3 rat

    """
  with_tool(() => {
    expect tally(rows, "--groups groups --each-note") == success(expected)
  })
}

const rows_with_places = """
  Harbor Flats,2026-04-10,Glue board 7 had roaches
  Old Mill,2026-04-11,"Apt 12, roaches in kitchen"
  Harbor Flats,2026-04-12,Monitor 5: 12 german roaches
  Old Mill,2026-05-13,Bay 3 mice
  """

test "a number after a label names a place" with scenarios {
  expected = """
    Site          Species           2026-04  2026-05  Total
    Harbor Flats  cockroach               1        -      1
    Harbor Flats  german cockroach       12        -     12
    Harbor Flats  All species            13        -     13

    Old Mill      cockroach               1        0      1
    Old Mill      mouse                   0        3      3
    Old Mill      All species             1        3      4

    All sites     cockroach               2        0      2
    All sites     german cockroach       12        0     12
    All sites     mouse                   0        3      3
    All sites     All species            14        3     17

    Quantities that couldn't be read (1)
    line 2  Harbor Flats  2026-04-10  "board 7": cockroach counted as 1

    Counts in each note (4)
    line 2  Harbor Flats  2026-04-10  1 cockroach
    line 3  Old Mill      2026-04-11  1 cockroach
    line 4  Harbor Flats  2026-04-12  12 german cockroach
    line 5  Old Mill      2026-05-13  3 mouse

    """
  with_tool(() => {
    expect tally(rows_with_places, "--labels board,monitor,apt --each-note") == success(expected)
  })
}

test "without --labels, a site's own words take no number" with scenarios {
  expected = """
    Site          Species           2026-04  2026-05  Total
    Harbor Flats  cockroach               7        -      7
    Harbor Flats  german cockroach       12        -     12
    Harbor Flats  All species            19        -     19

    Old Mill      cockroach              12        0     12
    Old Mill      mouse                   0        3      3
    Old Mill      All species            12        3     15

    All sites     cockroach              19        0     19
    All sites     german cockroach       12        0     12
    All sites     mouse                   0        3      3
    All sites     All species            31        3     34

    Numbers to check, which weren't next to a species (2)
    line 3  Old Mill      2026-04-11  "12": cockroach counted as 12
    line 4  Harbor Flats  2026-04-12  "5": applied to no species

    Counts in each note (4)
    line 2  Harbor Flats  2026-04-10  7 cockroach
    line 3  Old Mill      2026-04-11  12 cockroach
    line 4  Harbor Flats  2026-04-12  12 german cockroach
    line 5  Old Mill      2026-05-13  3 mouse

    """
  with_tool(() => {
    expect tally(rows_with_places, "--each-note") == success(expected)
  })
}

test "labels match whole words in any case, and the four known words stay" with scenarios {
  rows = """
    Harbor Flats,2026-04-10,"BAY twenty five, rats seen"
    Old Mill,2026-04-11,Both bays 3 mice
    Harbor Flats,2026-04-12,Under cupboard 2 mice
    Old Mill,2026-05-13,"Trap 4, mice"
    Harbor Flats,2026-05-14,"Station 9, rats"
    Old Mill,2026-05-15,board 6 flies
    """
  expected = """
    Site          Species      2026-04  2026-05  Total
    Harbor Flats  mouse              2        0      2
    Harbor Flats  rat                1        1      2
    Harbor Flats  All species        3        1      4

    Old Mill      mouse              3        1      4
    Old Mill      fly                0        1      1
    Old Mill      All species        3        2      5

    All sites     mouse              5        1      6
    All sites     rat                1        1      2
    All sites     fly                0        1      1
    All sites     All species        6        3      9

    Quantities that couldn't be read (1)
    line 7  Old Mill  2026-05-15  "board 6": fly counted as 1

    Counts in each note (6)
    line 2  Harbor Flats  2026-04-10  1 rat
    line 3  Old Mill      2026-04-11  3 mouse
    line 4  Harbor Flats  2026-04-12  2 mouse
    line 5  Old Mill      2026-05-13  1 mouse
    line 6  Harbor Flats  2026-05-14  1 rat
    line 7  Old Mill      2026-05-15  1 fly

    """
  with_tool(() => {
    expect tally(rows, "--labels ' Bay , BOARD,,bay,trap' --each-note") == success(expected)
  })
}

test "a label follows the rules for trap" with scenarios {
  rows = """
    Harbor Flats,2026-04-10,In the bay 3 mice
    Old Mill,2026-04-11,On each board 2 flies
    Harbor Flats,2026-04-12,Bay 3 to 7 mice
    Old Mill,2026-05-13,2 in bay 3 were rats
    Harbor Flats,2026-05-14,Apt. 12 roaches
    Old Mill,2026-05-15,Bay 4 clear
    """
  expected = """
    Site          Species      2026-04  2026-05  Total
    Harbor Flats  cockroach          0       12     12
    Harbor Flats  mouse              2        0      2
    Harbor Flats  All species        2       12     14

    Old Mill      rat                0        2      2
    Old Mill      fly                1        0      1
    Old Mill      All species        1        2      3

    All sites     cockroach          0       12     12
    All sites     mouse              2        0      2
    All sites     rat                0        2      2
    All sites     fly                1        0      1
    All sites     All species        3       14     17

    Notes that mention no known species (1)
    line 7  Old Mill  2026-05-15  "Bay 4 clear"

    Quantities that couldn't be read (3)
    line 2  Harbor Flats  2026-04-10  "bay 3": mouse counted as 1
    line 3  Old Mill      2026-04-11  "board 2": fly counted as 1
    line 4  Harbor Flats  2026-04-12  "Bay 3 to 7": mouse counted as 1

    Numbers to check, which weren't next to a species (1)
    line 5  Old Mill  2026-05-13  "2": rat counted as 2

    Counts in each note (6)
    line 2  Harbor Flats  2026-04-10  1 mouse
    line 3  Old Mill      2026-04-11  1 fly
    line 4  Harbor Flats  2026-04-12  1 mouse
    line 5  Old Mill      2026-05-13  2 rat
    line 6  Harbor Flats  2026-05-14  12 cockroach
    line 7  Old Mill      2026-05-15  no known species

    """
  with_tool(() => {
    expect tally(rows, "--labels apt,bay,board --each-note") == success(expected)
  })
}

test "a group's phrases match a label's own word" with scenarios {
  rows = """
    Harbor Flats,2026-04-10,Mouse monitor 5 had roaches
    Old Mill,2026-04-11,Replaced 3 mouse board covers
    Harbor Flats,2026-04-12,2 mice trap no. 4
    Old Mill,2026-05-13,2 rats trap four
    """
  expected = """
    Site          Species      2026-04  2026-05  Total
    Harbor Flats  cockroach          1        -      1
    Harbor Flats  All species        1        -      1

    Old Mill      mouse              3        0      3
    Old Mill      All species        3        0      3

    All sites     cockroach          1        0      1
    All sites     mouse              3        0      3
    All sites     All species        4        0      4

    Equipment
    Site          Species      2026-04  2026-05  Total
    Harbor Flats  mouse              3        -      3
    Harbor Flats  All species        3        -      3

    Old Mill      rat                0        2      2
    Old Mill      All species        0        2      2

    All sites     mouse              3        0      3
    All sites     rat                0        2      2
    All sites     All species        3        2      5

    Quantities that couldn't be read (1)
    line 2  Harbor Flats  2026-04-10  "monitor 5": cockroach counted as 1

    Notes to check, where a group may hide animals (1)
    line 2  Harbor Flats  2026-04-10  "Mouse monitor 5 had roaches"

    Counts in each note (4)
    line 2  Harbor Flats  2026-04-10  1 mouse (Equipment), 1 cockroach
    line 3  Old Mill      2026-04-11  3 mouse
    line 4  Harbor Flats  2026-04-12  2 mouse (Equipment)
    line 5  Old Mill      2026-05-13  2 rat (Equipment)

    """
  with_tool(() => {
    write_file("groups", "Equipment: * trap, * monitor\n")
    expect tally(rows, "--groups groups --labels monitor,board --each-note") == success(expected)
  })
}

test "a label may be a unit, the start of a name or none" with scenarios {
  rows = """
    Mill,2026-04-01,5 yard rat run
    Mill,2026-04-02,5 yard 3 rats
    Mill,2026-04-03,"Drain 4, 2 drain flies"
    Mill,2026-04-04,"Mouse droppings, none 4"
    Mill,2026-04-05,Rat droppings x3
    """
  expected = """
    Site       Species      2026-04  Total
    Mill       rat                2      2
    Mill       drain fly          2      2
    Mill       All species        4      4

    All sites  rat                2      2
    All sites  drain fly          2      2
    All sites  All species        4      4

    Signs
    Site       Species      2026-04  Total
    Mill       mouse              1      1
    Mill       rat                1      1
    Mill       All species        2      2

    All sites  mouse              1      1
    All sites  rat                1      1
    All sites  All species        2      2

    Quantities that couldn't be read (1)
    line 3  Mill  2026-04-02  "yard 3": rat counted as 1

    Numbers to check, which weren't next to a species (2)
    line 5  Mill  2026-04-04  "none": mouse (Signs) counted as 1
    line 6  Mill  2026-04-05  "3": applied to no species

    Notes to check, where a group may hide animals (1)
    line 6  Mill  2026-04-05  "Rat droppings x3"

    Counts in each note (5)
    line 2  Mill  2026-04-01  1 rat
    line 3  Mill  2026-04-02  1 rat
    line 4  Mill  2026-04-03  2 drain fly
    line 5  Mill  2026-04-04  1 mouse (Signs)
    line 6  Mill  2026-04-05  1 rat (Signs)

    """
  with_tool(() => {
    write_file("groups", "Signs: * droppings\n")
    expect tally(rows, "--groups groups --labels yard --labels drain,none --each-note")
      == success(expected)
  })
}

test "the labels may come in any order, and in several options" with scenarios {
  options = each("--labels apt,monitor,board", "--labels monitor --labels apt,board")
  with_tool(() => {
    expect tally(rows_with_places, "{options} --each-note")
      == tally(rows_with_places, "--labels board,monitor,apt --each-note")
  })
}

test "a bad label, or none, stops the run before any file is read" with scenarios {
  advice = "A label is one word of letters, and commas go between them"
  with_tool(() => {
    expect tally(rows_with_places, "--labels 'apt,glue board'")
      == refusal(2, "--labels: can't use \"glue board\". {advice}")
    expect tally(rows_with_places, "--labels bay2,apt")
      == refusal(2, "--labels: can't use \"bay2\". {advice}")
    expect tally("not a row", "--labels bay2,apt.")
      == refusal(2, "--labels: can't use \"apt.\" or \"bay2\". {advice}")
    for value in ["' , '", "''"] {
      expect tally(rows_with_places, "--labels {value}")
        == refusal(2, "--labels: there's no label. {advice}")
    }
  })
}

test "a place's number isn't counted after the, a or that" with scenarios {
  rows = """
    Harbor Flats,2026-04-10,Tenant reports that unit 214 has roaches
    Old Mill,2026-04-11,Building: A Unit 214 has roaches
    Harbor Flats,2026-04-12,The room 214 roaches are back
    Old Mill,2026-05-13,In the trap 3 mice
    Harbor Flats,2026-05-14,In one trap 3 mice
    Old Mill,2026-05-15,Noted that trap 12 had 3 mice
    Harbor Flats,2026-06-16,"Bldg. A unit 12, roaches in hall"
    Old Mill,2026-06-17,"In the trap, 3 mice"
    """
  expected = """
    Site          Species      2026-04  2026-05  2026-06  Total
    Harbor Flats  cockroach          2        0        1      3
    Harbor Flats  mouse              0        3        0      3
    Harbor Flats  All species        2        3        1      6

    Old Mill      cockroach          1        0        0      1
    Old Mill      mouse              0        4        3      7
    Old Mill      All species        1        4        3      8

    All sites     cockroach          3        0        1      4
    All sites     mouse              0        7        3     10
    All sites     All species        3        7        4     14

    Quantities that couldn't be read (4)
    line 2  Harbor Flats  2026-04-10  "unit 214": cockroach counted as 1
    line 3  Old Mill      2026-04-11  "Unit 214": cockroach counted as 1
    line 4  Harbor Flats  2026-04-12  "room 214": cockroach counted as 1
    line 5  Old Mill      2026-05-13  "trap 3": mouse counted as 1

    Numbers to check, which weren't next to a species (1)
    line 6  Harbor Flats  2026-05-14  "one": applied to no species

    Counts in each note (8)
    line 2  Harbor Flats  2026-04-10  1 cockroach
    line 3  Old Mill      2026-04-11  1 cockroach
    line 4  Harbor Flats  2026-04-12  1 cockroach
    line 5  Old Mill      2026-05-13  1 mouse
    line 6  Harbor Flats  2026-05-14  3 mouse
    line 7  Old Mill      2026-05-15  3 mouse
    line 8  Harbor Flats  2026-06-16  1 cockroach
    line 9  Old Mill      2026-06-17  3 mouse

    """
  with_tool(() => { expect tally(rows, "--each-note") == success(expected) })
}

test "a dozen after a place's word is a quantity, but a number straight after it isn't"
    with scenarios {
  rows = """
    Mill,2026-04-01,In the trap a dozen mice
    Mill,2026-04-02,Trap dozen mice
    Mill,2026-04-03,2 in a trap 3 were rats
    Mill,2026-04-04,Number one trap 3 mice
    Mill,2026-04-05,Room hundred and twelve has rats
    Mill,2026-04-06,Unit 4's mice
    Mill,2026-04-07,Trap no. 4 mice
    Mill,2026-04-08,Trap 4 and 3 mice
    """
  expected = """
    Site       Species      2026-04  Total
    Mill       mouse             19     19
    Mill       rat                3      3
    Mill       All species       22     22

    All sites  mouse             19     19
    All sites  rat                3      3
    All sites  All species       22     22

    Quantities that couldn't be read (5)
    line 3  Mill  2026-04-02  "Trap dozen": mouse counted as 1
    line 5  Mill  2026-04-04  "trap 3": mouse counted as 1
    line 6  Mill  2026-04-05  "Room hundred and twelve": rat counted as 1
    line 7  Mill  2026-04-06  "Unit 4": mouse counted as 1
    line 8  Mill  2026-04-07  "no. 4": mouse counted as 1

    Numbers to check, which weren't next to a species (1)
    line 4  Mill  2026-04-03  "2": rat counted as 2

    Counts in each note (8)
    line 2  Mill  2026-04-01  12 mouse
    line 3  Mill  2026-04-02  1 mouse
    line 4  Mill  2026-04-03  2 rat
    line 5  Mill  2026-04-04  1 mouse
    line 6  Mill  2026-04-05  1 rat
    line 7  Mill  2026-04-06  1 mouse
    line 8  Mill  2026-04-07  1 mouse
    line 9  Mill  2026-04-08  3 mouse

    """
  with_tool(() => { expect tally(rows, "--each-note") == success(expected) })
}

test "a label keeps its own meaning unless a number comes straight after it" with scenarios {
  rows = """
    Harbor Flats,2026-04-10,A lot of mice
    Old Mill,2026-04-11,no mice
    Harbor Flats,2026-04-12,"Lot 12, mice"
    Old Mill,2026-05-13,Lot twelve had a lot of rats
    Harbor Flats,2026-05-14,No dead rats in lot 4
    Old Mill,2026-05-15,two mice
    Harbor Flats,2026-06-16,Says that lot 9 has rats
    """
  expected = """
    Site          Species      2026-04  2026-05  2026-06  Total
    Harbor Flats  mouse              2        0        0      2
    Harbor Flats  rat                0        0        1      1
    Harbor Flats  All species        2        0        1      3

    Old Mill      mouse              0        2        -      2
    Old Mill      rat                0        1        -      1
    Old Mill      All species        0        3        -      3

    All sites     mouse              2        2        0      4
    All sites     rat                0        1        1      2
    All sites     All species        2        3        1      6

    Quantities that couldn't be read (3)
    line 2  Harbor Flats  2026-04-10  "A lot": mouse counted as 1
    line 5  Old Mill      2026-05-13  "a lot": rat counted as 1
    line 8  Harbor Flats  2026-06-16  "lot 9": rat counted as 1

    Counts in each note (7)
    line 2  Harbor Flats  2026-04-10  1 mouse
    line 3  Old Mill      2026-04-11  0 mouse
    line 4  Harbor Flats  2026-04-12  1 mouse
    line 5  Old Mill      2026-05-13  1 rat
    line 6  Harbor Flats  2026-05-14  0 rat
    line 7  Old Mill      2026-05-15  2 mouse
    line 8  Harbor Flats  2026-06-16  1 rat

    """
  with_tool(() => {
    expect tally(rows, "--labels lot,no,two,dead --each-note") == success(expected)
  })
}

test "a mention with no quantity is listed if its sentence has no or none" with scenarios {
  rows = """
    Harbor Flats,2026-04-10,Rats: none. Mice: none.
    Old Mill,2026-04-11,No rat/mouse activity
    Harbor Flats,2026-04-12,"No rats, mice, roaches"
    Old Mill,2026-05-13,Mice: NO Rats: yes
    Harbor Flats,2026-05-14,"Mice: no activity, roaches: none"
    Old Mill,2026-05-15,"Rats: none, mice: 3"
    """
  expected = """
    Site          Species      2026-04  2026-05  Total
    Harbor Flats  cockroach          1        1      2
    Harbor Flats  mouse              2        1      3
    Harbor Flats  rat                1        0      1
    Harbor Flats  All species        4        2      6

    Old Mill      mouse              1        2      3
    Old Mill      rat                0        1      1
    Old Mill      All species        1        3      4

    All sites     cockroach          1        1      2
    All sites     mouse              3        3      6
    All sites     rat                1        1      2
    All sites     All species        5        5     10

    Numbers to check, which weren't next to a species (11)
    line 2  Harbor Flats  2026-04-10  "none": rat counted as 1
    line 2  Harbor Flats  2026-04-10  "none": mouse counted as 1
    line 3  Old Mill      2026-04-11  "No": mouse counted as 1
    line 4  Harbor Flats  2026-04-12  "No": mouse counted as 1
    line 4  Harbor Flats  2026-04-12  "No": cockroach counted as 1
    line 5  Old Mill      2026-05-13  "NO": mouse counted as 1
    line 6  Harbor Flats  2026-05-14  "no": mouse counted as 1
    line 6  Harbor Flats  2026-05-14  "no": cockroach counted as 1
    line 7  Old Mill      2026-05-15  "none": rat counted as 1
    line 7  Old Mill      2026-05-15  "none": mouse counted as 1
    line 7  Old Mill      2026-05-15  "3": applied to no species

    Counts in each note (6)
    line 2  Harbor Flats  2026-04-10  1 rat, 1 mouse
    line 3  Old Mill      2026-04-11  0 rat, 1 mouse
    line 4  Harbor Flats  2026-04-12  0 rat, 1 mouse, 1 cockroach
    line 5  Old Mill      2026-05-13  1 mouse, 0 rat
    line 6  Harbor Flats  2026-05-14  1 mouse, 1 cockroach
    line 7  Old Mill      2026-05-15  1 rat, 1 mouse

    """
  with_tool(() => { expect tally(rows, "--each-note") == success(expected) })
}

test "a no lists nothing in another sentence, in a name or before a trap's digits" with scenarios {
  rows = """
    Harbor Flats,2026-04-10,"Mouse droppings, no bait taken"
    Old Mill,2026-04-11,No rats. Mouse seen
    Harbor Flats,2026-04-12,"No rats, a mouse, 2 roaches"
    Old Mill,2026-05-13,No mice or rats
    Harbor Flats,2026-05-14,Mouse in trap no. 4
    Old Mill,2026-05-15,No-see-ums and roaches at the door
    Harbor Flats,2026-06-16,"Several mice, none dead"
    """
  expected = """
    Site          Species      2026-04  2026-05  2026-06  Total
    Harbor Flats  cockroach          2        0        0      2
    Harbor Flats  mouse              1        1        1      3
    Harbor Flats  rat                0        0        0      0
    Harbor Flats  All species        3        1        1      5

    Old Mill      cockroach          0        1        -      1
    Old Mill      mouse              1        0        -      1
    Old Mill      rat                0        1        -      1
    Old Mill      no-see-um          0        1        -      1
    Old Mill      All species        1        3        -      4

    All sites     cockroach          2        1        0      3
    All sites     mouse              2        1        1      4
    All sites     rat                0        1        0      1
    All sites     no-see-um          0        1        0      1
    All sites     All species        4        4        1      9

    Signs
    Site          Species      2026-04  2026-05  2026-06  Total
    Harbor Flats  mouse              1        0        0      1
    Harbor Flats  All species        1        0        0      1

    Old Mill      All species        0        0        -      0

    All sites     mouse              1        0        0      1
    All sites     All species        1        0        0      1

    Equipment
    Site          Species      2026-04  2026-05  2026-06  Total
    Harbor Flats  All species        0        0        0      0

    Old Mill      All species        0        0        -      0

    All sites     All species        0        0        0      0

    Quantities that couldn't be read (2)
    line 5  Old Mill      2026-05-13  "or": rat counted as 1
    line 8  Harbor Flats  2026-06-16  "Several": mouse counted as 1

    Numbers to check, which weren't next to a species (1)
    line 2  Harbor Flats  2026-04-10  "no": mouse (Signs) counted as 1

    Counts in each note (7)
    line 2  Harbor Flats  2026-04-10  1 mouse (Signs)
    line 3  Old Mill      2026-04-11  0 rat, 1 mouse
    line 4  Harbor Flats  2026-04-12  0 rat, 1 mouse, 2 cockroach
    line 5  Old Mill      2026-05-13  0 mouse, 1 rat
    line 6  Harbor Flats  2026-05-14  1 mouse
    line 7  Old Mill      2026-05-15  1 no-see-um, 1 cockroach
    line 8  Harbor Flats  2026-06-16  1 mouse

    """
  with_tool(() => {
    expect tally(rows, "--groups groups --each-note") == success(expected)
  })
}

test "a quantity with 's joined on is listed as unread" with scenarios {
  rows = """
    Harbor Flats,2026-04-10,100's of roaches behind fridge
    Old Mill,2026-04-11,1000’S OF ROACHES
    Harbor Flats,2026-04-12,dozen's of mice
    Old Mill,2026-05-13,Roaches in the 100's
    Harbor Flats,2026-05-14,100 roaches
    Old Mill,2026-05-15,2 rats in tenant's shed
    """
  expected = """
    Site          Species      2026-04  2026-05  Total
    Harbor Flats  cockroach          1      100    101
    Harbor Flats  mouse              1        0      1
    Harbor Flats  All species        2      100    102

    Old Mill      cockroach          1        1      2
    Old Mill      rat                0        2      2
    Old Mill      All species        1        3      4

    All sites     cockroach          2      101    103
    All sites     mouse              1        0      1
    All sites     rat                0        2      2
    All sites     All species        3      103    106

    Quantities that couldn't be read (4)
    line 2  Harbor Flats  2026-04-10  "100's": cockroach counted as 1
    line 3  Old Mill      2026-04-11  "1000’S": cockroach counted as 1
    line 4  Harbor Flats  2026-04-12  "dozen's": mouse counted as 1
    line 5  Old Mill      2026-05-13  "100's": applied to no species

    Counts in each note (6)
    line 2  Harbor Flats  2026-04-10  1 cockroach
    line 3  Old Mill      2026-04-11  1 cockroach
    line 4  Harbor Flats  2026-04-12  1 mouse
    line 5  Old Mill      2026-05-13  1 cockroach
    line 6  Harbor Flats  2026-05-14  100 cockroach
    line 7  Old Mill      2026-05-15  2 rat

    """
  with_tool(() => { expect tally(rows, "--each-note") == success(expected) })
}

test "items with asterisks for bullets don't run together" with scenarios {
  rows = """
    Harbor Flats,2026-04-10,* Bait taken no * Mice seen
    Old Mill,2026-04-11,* Traps checked 12 * Mice seen
    Harbor Flats,2026-04-12,* 3 mice * Traps reset
    Old Mill,2026-05-13,"3 *german* roaches, no **live** mice"
    Harbor Flats,2026-05-14,"* Bait was brown\n* Rat seen"
    Old Mill,2026-05-15,"*Bait was brown\n*Rat seen"
    Harbor Flats,2026-06-16,"Bait was brown\n*****\nRat seen"
    """
  expected = """
    Site          Species           2026-04  2026-05  2026-06  Total
    Harbor Flats  mouse                   4        0        0      4
    Harbor Flats  rat                     0        1        1      2
    Harbor Flats  All species             4        1        1      6

    Old Mill      german cockroach        0        3        -      3
    Old Mill      mouse                  12        0        -     12
    Old Mill      rat                     0        1        -      1
    Old Mill      All species            12        4        -     16

    All sites     german cockroach        0        3        0      3
    All sites     mouse                  16        0        0     16
    All sites     rat                     0        2        1      3
    All sites     All species            16        5        1     22

    Signs
    Site          Species      2026-04  2026-05  2026-06  Total
    Harbor Flats  All species        0        0        0      0

    Old Mill      All species        0        0        -      0

    All sites     All species        0        0        0      0

    Equipment
    Site          Species      2026-04  2026-05  2026-06  Total
    Harbor Flats  All species        0        0        0      0

    Old Mill      All species        0        0        -      0

    All sites     All species        0        0        0      0

    Numbers to check, which weren't next to a species (2)
    line 2  Harbor Flats  2026-04-10  "no": mouse counted as 1
    line 3  Old Mill      2026-04-11  "12": mouse counted as 12

    Counts in each note (7)
    line 2   Harbor Flats  2026-04-10  1 mouse
    line 3   Old Mill      2026-04-11  12 mouse
    line 4   Harbor Flats  2026-04-12  3 mouse
    line 5   Old Mill      2026-05-13  3 german cockroach, 0 mouse
    line 6   Harbor Flats  2026-05-14  1 rat
    line 8   Old Mill      2026-05-15  1 rat
    line 10  Harbor Flats  2026-06-16  1 rat

    """
  with_tool(() => {
    expect tally(rows, "--groups groups --each-note") == success(expected)
  })
}

test "a name with a slash isn't found where the note has none" with scenarios {
  rows = """
    Harbor Flats,2026-04-10,"Kitchen 25 C, roaches seen"
    Old Mill,2026-04-11,"Used 30 g, roaches still active"
    Harbor Flats,2026-04-12,Block G: roaches in hall
    Old Mill,2026-05-13,Block G - roach in hall
    Harbor Flats,2026-05-14,3 c/roaches
    Old Mill,2026-05-15,4 G / roaches
    """
  expected = """
    Site          Species           2026-04  2026-05  Total
    Harbor Flats  cockroach               2        3      5
    Harbor Flats  All species             2        3      5

    Old Mill      cockroach               1        1      2
    Old Mill      german cockroach        0        4      4
    Old Mill      All species             1        5      6

    All sites     cockroach               3        4      7
    All sites     german cockroach        0        4      4
    All sites     All species             3        8     11

    Counts in each note (6)
    line 2  Harbor Flats  2026-04-10  1 cockroach
    line 3  Old Mill      2026-04-11  1 cockroach
    line 4  Harbor Flats  2026-04-12  1 cockroach
    line 5  Old Mill      2026-05-13  1 cockroach
    line 6  Harbor Flats  2026-05-14  3 cockroach
    line 7  Old Mill      2026-05-15  4 german cockroach

    """
  list = """
    cockroach, roach, roaches, c/roach, c/roaches
    german cockroach, g/roach, g/roaches
    """
  with_tool(() => {
    write_file("species", list)
    expect tally(rows, "--each-note") == success(expected)
  })
}

const readme: [u8] = embed "../README.md"
const sample_files = embed "../sample/"

// Whether README.md has this command, and just this output below it.
fn is_in_readme(command: Str, output: Str) -> Bool {
  lines = output.lines().map(line => if line.is_empty() { "\n" } else { "    {line}\n" })
  (_, some(after)) = readme.cut_bytes("    $ {command}\n{lines.join("")}\n") else return false
  after.starts_with("    $ ") or not after.starts_with(" ")
}

test "each example in README.md shows its input, and prints what it shows" with scenarios {
  arguments = each(
    "--species sample/species.txt sample/notes.csv",
    "--species sample/species.txt --labels board,apt,bay sample/place_notes.csv",
    "--species sample/species.txt --groups sample/groups.txt sample/service_notes.csv",
  )
  with_tool(() => {
    for (name, bytes) in sample_files {
      write_file("sample/{name}", bytes)

      // The groups file is too long to show.
      expect name == "groups.txt" or is_in_readme("cat sample/{name}", bytes.utf8_lossy())
    }

    printed = run_command(arguments)
    expect printed == success(printed.stdout)
    expect is_in_readme("tmp/pest-tally {arguments}", printed.stdout)
  })
}
