// The sheets for just the trips that `--trip` names.
import random
import time
import server/scenarios { CommandResult, read_file, run_command, write_file }
import ../main { with_tool }
import ../testing/corrections_model { Mended }
import ../testing/page_reader { closing, pages_in }
import ../testing/runs { start_on, stopped_by_groups, stopped_by_trips }
import ../testing/school_model { School }

const coming_trips = """
  Lakes | Mr Okafor | Ada Byron
  City Zoo | Ms Hale | Ben Okri
  Lakes | Ms Hale | Cy Twombly
  Castle | Mr Okafor | Di Patel
  """

const whole_year = """
  v2 | Ada Byron | Lakes | travel=yes 2026-09-01 | swimming=withdrawn 2026-10-05
  v1 | Ben Okri | City Zoo | travel=yes 2026-09-01 | emergency=yes 2026-09-01
  v1 | Eve Arnold | City Zoo | travel=yes 2026-09-01
  v1 | Fay Weldon | Farm | travel=yes 2026-03-02
  """

// Prints the year's sheets with these options, and more lines in each file.
fn print_trips(options: Str, slips: [Str] = [], groups: [Str] = []) -> CommandResult {
  write_file("a.slips", "{whole_year}\n{slips.join("\n")}")
  write_file("groups.txt", "{coming_trips}\n{groups.join("\n")}")
  run_command("sheets --groups groups.txt {options} a.slips")
}

fn lakes_pages() -> Text {
  """
    Trip:        Lakes
    Supervisor:  Mr Okafor
    Printed:     {time.date(Clock.now())}

    Child      Travel  Emergency treatment  Swimming  Photos  Overnight stay
    Ada Byron  yes     NO                   NO        NO      NO

    Notes
    Ada Byron  Swimming: permission withdrawn (2026-10-05)
    {closing}\u{c}
    Trip:        Lakes
    Supervisor:  Ms Hale
    Printed:     {time.date(Clock.now())}

    Child       Travel  Emergency treatment  Swimming  Photos  Overnight stay
    Cy Twombly  NO      NO                   NO        NO      NO

    Notes
    Cy Twombly  no slip on file
    {closing}
    """
}

// ## What is printed

test "--trip prints just that trip's sheets, spelled as in the groups file" with scenarios {
  with_tool(() => {
    expect print_trips("--trip LAKES") == CommandResult { stdout: lakes_pages() }
  })
}

test "named trips are printed once each, in the order of the groups file" with scenarios {
  with_tool(() => {
    printed = print_trips("--trip Castle --trip Lakes --trip lakes")
    expect printed.exit_code == 0 and printed.stderr == ""
    expect printed.stdout == """
      {lakes_pages()}\u{c}
      Trip:        Castle
      Supervisor:  Mr Okafor
      Printed:     {time.date(Clock.now())}

      Child     Travel  Emergency treatment  Swimming  Photos  Overnight stay
      Di Patel  NO      NO                   NO        NO      NO

      Notes
      Di Patel  no slip on file
      {closing}
      """

    expect print_trips("--trip Castle --trip Lakes --trip 'City Zoo'").stdout
      == print_trips("").stdout
  })
}

test "a slip for a named trip is warned of if its child has no group" with scenarios {
  with_tool(() => {
    expect print_trips("--trip 'city  zoo'") == CommandResult {
      exit_code: 1,
      stdout: """
        Trip:        City Zoo
        Supervisor:  Ms Hale
        Printed:     {time.date(Clock.now())}

        Child     Travel  Emergency treatment  Swimming  Photos  Overnight stay
        Ben Okri  yes     yes                  NO        NO      NO
        {closing}
        """,
      stderr: "\"Eve Arnold\" has a slip for \"City Zoo\" but no group: is the name misspelled?\n",
    }
  })
}

test "--trip gives the named trips' pages and warnings of a full run, and no others" (
  seed: u64,
  has_corrections: Bool,
) with scenarios {
  school = if has_corrections { Mended(seed).by_hand() } else { School(seed) }
  lines = if has_corrections { Mended(seed).lines() } else { school.slip_lines() }
  var rng = random.new(~seed)
  named = List.filled_by(1 + rng.below(3), _ => school.parties[rng.below(school.parties.size)].trip)
  options = named.map(trip => "--trip {trip.upper_ascii()}").join(" ")
  with_tool(() => {
    if has_corrections { start_on(corrections_model.today) }
    write_file("slips", lines.join(""))
    write_file("groups", school.groups_file())
    full = run_command("sheets --groups groups slips")
    printed = run_command("sheets --groups groups {options} slips")
    if has_corrections and not Mended(seed).clashing().is_empty() {
      expect printed == full
      return
    }

    var pages = List<Text>()
    for index, page in pages_in(full.stdout) {
      if named.has(school.parties[index].trip) { pages.push(page.text) }
    }

    records = school.records.filter(record => named.has(record.trip))
    messages = full.stderr.lines().filter(line => line.starts_with("slips:")).map(line => "{line}")
      + School { ..school, records }.warnings()
    expect printed == CommandResult {
      exit_code: if messages.is_empty() { 0 } else { 1 },
      stdout: pages.join("\u{c}\n"),
      stderr: messages.map(message => "{message}\n").join(""),
    }
  })
}

// ## What is refused

test "a trip with no groups stops the sheets, even if it has slips" with scenarios {
  (options, name) = each(("--trip Farm", "Farm"), ("--trip Zoo --trip Lakes", "Zoo"))
  with_tool(() => {
    expect print_trips(options)
      == stopped_by_trips("\"{name}\" has no groups: is the trip's name misspelled?\n")
  })
}

test "a blank trip stops the sheets, and isn't taken for all of them" with scenarios {
  name = each("", "  ", "\u{a0}\u{200b}")
  with_tool(() => {
    expect print_trips("--trip '{name}'")
      == stopped_by_trips("\"{name}\" is blank, so it names no trip\n")
  })
}

test "each unknown trip is named once, and can't send escape codes" with scenarios {
  with_tool(() => {
    options = "--trip Farm --trip Lakes --trip '' --trip 'a|b=\u{1b}' --trip Farm"
    expect print_trips(options) == stopped_by_trips("""
      "Farm" has no groups: is the trip's name misspelled?
      "" is blank, so it names no trip
      "a|b=\u{fffd}" has no groups: is the trip's name misspelled?

      """)
  })
}

test "check and merge don't take --trip" with scenarios {
  command = each("check", "merge --into office")
  with_tool(() => {
    refused = run_command("{command} --trip Lakes september")
    expect refused.exit_code == 2 and refused.stdout == ""
    expect refused.stderr.contains("unknown option --trip")
    expect read_file("office") is none
  })
}

// ## What still counts from other trips

test "--trip still checks the groups of other trips" with scenarios {
  with_tool(() => {
    write_file(
      "groups.txt",
      """
        Lakes | Mr Okafor | Ada Byron
        City Zoo | Ms Hale | Ben Okri
        City Zoo | Mr Okafor | BEN OKRI
        """,
    )

    expect run_command("sheets --groups groups.txt --trip Lakes october")
      == stopped_by_groups("groups.txt:3: \"BEN OKRI\" is listed twice for this trip\n")
  })
}

test "--trip still lists a refusal whose trip may be misspelled, with no warning" with scenarios {
  with_tool(() => {
    printed = print_trips("--trip Lakes", ["v1 | Ada Byron | Lake | travel=withdrawn 2026-10-05"])
    expect printed.exit_code == 0 and printed.stderr == ""
    expect printed.stdout.contains("ask the office\nAda Byron  Lake  Travel\n{closing}")
  })
}

test "--trip doesn't take another trip that has groups for a misspelling" with scenarios {
  with_tool(() => {
    printed = print_trips(
      "--trip Lakes",
      [
        "v1 | Ada Byron | Castle | travel=no 2026-10-05",
        "v1 | Ada Byron | City Zoo | travel=no 2026-10-05",
      ],
      ["Castle | Mr Okafor | Ada Byron"],
    )

    expect printed == CommandResult { stdout: lakes_pages() }
  })
}

test "--trip still counts a withdrawal that's joined from another trip" with scenarios {
  trip = each("Lake", "Castle")
  with_tool(() => {
    printed = print_trips("--trip Lakes", [
      "v1 | Ada Byron | {trip} | travel=withdrawn 2026-10-05",
      "same | Ada Byron | {trip} | Ada Byron | Lakes",
    ])

    expect printed.exit_code == 0 and printed.stderr == ""
    expect pages_in(printed.stdout)[0].cell("Ada Byron", :travel) == "NO"
  })
}

test "--trip still reports the malformed records and joined children of other trips"
    with scenarios {
  with_tool(() => {
    expect print_trips("--trip Lakes", ["v1 | Fay Weldon | Farm | travel=n0 2026-03-03"])
      == CommandResult {
        exit_code: 1,
        stdout: lakes_pages(),
        stderr: "a.slips:5: \"travel=n0 2026-03-03\" isn't yes, no or withdrawn, so it counts as no\n",
      }

    for line in [
      "v1 | Fay Weldon | Farm | travle=no 2026-03-03",
      "same | Ben Okri | City Zoo | Di Patel | Castle",
    ] {
      printed = print_trips("--trip Lakes", [line])
      expect printed.exit_code == 2 and printed == print_trips("", [line])
    }
  })
}
