// These tests run the real main on a simulated machine. The scripts in test/ have whole reports.
import server/scenarios { CommandResult, main_host, read_file, run_command, write_file }
import ./any_layout { Fenced }

const drippers = "title Two drippers\ntank 8 by 10\ndripper 1,3\ndripper 1,7\nline 7,0 7,10\n"

const names: List<Text> = [
  "snapshot-1.svg", "snapshot-2.svg", "snapshot-last.svg", "energy.svg", "calm-spots.csv",
  "report.txt",
]

fn with_layout(text: Str, scene: fn()) {
  scenarios.run(main, autostart: false, files: [("in", text)], scene)
}

fn refusal(exit_code: u8, message: Str) -> CommandResult {
  CommandResult { exit_code, stderr: "ripple: {message}\n" }
}

fn saved(name: Str) -> Text { read_file("out/{name}") else panic("it was saved") }

test "the report is printed and saved, and so are the calm spots" with scenarios {
  with_layout(drippers, () => {
    expect run_command("in --out out")
      == CommandResult { stdout: "{saved("report.txt")}\nSaved {names.join(", ")}\n" }
    expect saved("calm-spots.csv") == """
      spot,along_cm,x_cm,y_cm,energy_percent,pattern
      1,3.36,7.00,3.36,0.3,Settled
      2,6.64,7.00,6.64,0.3,Settled

      """
  })
}

test "a pattern that hasn't settled is labeled in every file" with scenarios {
  with_layout(drippers, () => {
    result = run_command("in --out out --max-periods 12")
    expect result.exit_code == 0 and result.stdout.contains("NOT SETTLED: after 12 drip periods")
    for name in names {
      expect saved(name).contains("NOT SETTLED") and not saved(name).contains("Settled")
    }

    expect run_command("in --out out --max-periods 1").stdout
      .contains("NOT SETTLED: a run of 1 drip period is too short to tell")
  })
}

test "in a run that settles, only the snapshots from before then are labeled" with scenarios {
  with_layout(drippers, () => {
    expect run_command("in --out out").exit_code == 0
    expect names.filter(name => saved(name).contains("NOT SETTLED"))
      == ["snapshot-1.svg", "snapshot-2.svg"]
    expect names[2..].all(name => saved(name).contains("Settled"))
    expect saved("energy.svg").contains("Long exposure of 8 drip periods, from 1.6 s to 2.4 s")
  })
}

test "each snapshot is labeled by its own time, and the map by the end of the run" with scenarios {
  // This pond is steady from 0.8 s on, and it takes until 1.6 s to show that.
  with_layout("tank 6 by 6\ndripper 3,3\nsnapshot 0.78 0.8 1.2", () => {
    (limit, settled) = each((15, 0), (16, 4))
    expect run_command("in --out out --max-periods {limit}").exit_code == 0
    drawn = ["snapshot-1", "snapshot-2", "snapshot-3", "snapshot-last", "energy"]
    for index, name in drawn {
      is_settled = index >= drawn.size - settled
      expect saved("{name}.svg").contains(">Settled<") == is_settled
      expect saved("{name}.svg").contains(">NOT SETTLED<") != is_settled
    }
  })
}

test "the report and the pictures give the time that a timed exposure really took" with scenarios {
  (seconds, averaged, end) = each(
    ("2", "20 drip periods, from 2.4 s to 4.4 s", "4.4"),
    ("0.25", "3 drip periods, from 2.4 s to 2.7 s", "2.7"),
    ("0.001", "1 drip period, from 2.4 s to 2.5 s", "2.5"),
  )

  with_layout("{drippers}exposure {seconds}", () => {
    expect run_command("in --out out").stdout.contains("\nAverage    {averaged}\n")
    expect saved("energy.svg").contains(">Long exposure of {averaged}. ")
    expect saved("snapshot-last.svg").contains(">Snapshot at {end} s. ")
    expect names[2..].all(name => saved(name).contains("Settled"))
  })
}

test "water that only settles during a timed exposure keeps its label and its reason"
    with scenarios {
  limit = each(1, 12, 15)
  with_layout(drippers, () => {
    reason = run_command("in --out out --max-periods {limit}").stdout.lines()[1]
    write_file("in", "{drippers}exposure {each("0.1", "3")}")
    expect run_command("in --out out --max-periods {limit}").stdout.lines()[1] == reason
    for name in ["snapshot-last.svg", "energy.svg", "report.txt"] {
      expect saved(name).contains("NOT SETTLED") and not saved(name).contains("Settled")
    }
  })
}

test "a timed exposure leaves the numbered snapshots just as they were" with scenarios {
  command = "in --out out{each("", " --max-periods 7")}"
  with_layout(drippers, () => {
    expect run_command(command).exit_code == 0
    before = names[..2].map(name => saved(name))
    write_file("in", "{drippers}exposure 3")
    expect run_command(command).stdout.ends_with("\nSaved {names.join(", ")}\n")
    expect names[..2].map(name => saved(name)) == before
  })
}

test "a timed exposure is drawn just as an untimed one of the same periods is" with scenarios {
  // Neither settles, and the waves are far fainter in the first 8 periods than in the next.
  with_layout(drippers, () => {
    expect run_command("in --out out --max-periods 16").exit_code == 0
    untimed = names[2..5].map(name => saved(name))
    write_file("in", "{drippers}exposure 0.8")
    expect run_command("in --out out --max-periods 8").exit_code == 0
    expect names[2..5].map(name => saved(name)) == untimed
  })
}

// Faint waves build up in this box, too slowly for the wait to notice.
const ringing_box = """
  tank 6 by 6
  dripper 1,1 strength 10
  barrier 3,3 5,3 5,5 3,5 3,3
  paddle 4,3 4,5 strength 0.003
  line 3.1,4 4.9,4
  snapshot 0.5 2
  """

test "settled water that changes during a timed exposure is labeled in every file" with scenarios {
  with_layout("{ringing_box}\nexposure 1.7", () => {
    expect run_command("in --out out").stdout
      .contains("\nSettled: each period repeated the pattern to within 1.0%\n")
    expect names[1..].all(name => saved(name).contains("Settled"))

    write_file("in", "{ringing_box}\nexposure 2")
    printed = run_command("in --out out").stdout
    expect printed.contains(
      "\nNOT SETTLED: after 44 drip periods, parts of the pattern still changed by 2.3%\n"
    )
    expect printed.contains("\nAverage    20 drip periods, from 2.4 s to 4.4 s\n")
    for name in names {
      expect saved(name).contains("NOT SETTLED") and not saved(name).contains("Settled")
    }
  })
}

test "every picture gives the friction, if there is any" with scenarios {
  percent = each(0.0, 2.5)
  with_layout("{drippers}friction {percent}", () => {
    expect run_command("in --out out --max-periods 8").exit_code == 0
    for name in names[..4] {
      expect saved(name).contains(">Friction<") == (percent > 0)
      expect saved(name).contains(">waves lose 2.5% of their height each period<") == (percent > 0)
    }
  })
}

test "every picture shows a soft barrier and has a key for it, if there is one" with scenarios {
  word = each("", "soft")
  with_layout("{drippers}barrier 4,0 4,2 {word}", () => {
    expect run_command("in --out out --max-periods 8").exit_code == 0
    for name in names[..4] {
      expect saved(name).count(`stroke-dasharray="3 3"`) == if word == "soft" { 2 } else { 0 }
      expect saved(name).contains(">soft, which soaks up waves<") == (word == "soft")
    }
  })
}

test "opposite drippers at one place leave the water still" with scenarios {
  with_layout("tank 6 by 6\ndripper 3,3\ndripper 3,3 phase 180\nline 0,5 6,5", () => {
    expect run_command("in --out out").exit_code == 0
    expect saved("energy.svg").contains("The water is still all along the line")
  })
}

test "whatever is in the tank, no file has a figure that isn't a number" (fenced: Fenced) {
  set_time_limit(120s)

  expect results_of(set_up(fenced.written(), 8, 30)).files
    .all(file => not file.contents.contains("NaN\"") and not file.contents.contains(",NaN"))
}

test "a title can't break a picture" with scenarios {
  with_layout("title <b> & \u{1b}\u{ffff}\ntank 4 by 4\ndripper 1,1", () => {
    expect run_command("in --out out").exit_code == 0
    picture = saved("energy.svg")
    expect picture.contains("<title>&lt;b&gt; &amp; ")
    expect not picture.contains("\u{1b}") and not picture.contains("\u{ffff}")
  })
}

test "a # that's part of a title is in the report and in every picture" with scenarios {
  title = "Lesson #3: water in C# minor"
  with_layout(
    "title {title} # for Monday\ntank 16 by 12#small\ndripper 8,6 #middle\nsnapshot 9\n",
    () => {
      expect run_command("in -o out").stdout.starts_with("{title}\n")
      for name in ["snapshot-1.svg", "snapshot-last.svg", "energy.svg"] {
        expect saved(name).contains(">{title}</text>") and saved(name).contains(">{title}</title>")
      }
    },
  )
}

test "a layout that can't be run is refused, and nothing is saved" with scenarios {
  with_layout("", () => {
    for (text, message) in [
      ("", "the layout needs the tank's size, as in \"tank 60 by 40\""),
      ("tank 5 by 5\ndripper 6,1", "line 2: the point 6,1 is outside the tank"),
      (
        "tank 30 by 20\ndripper 10,8\nfriction 0.2\n",
        "line 3: expected a friction of 0, or a percentage from 0.5 to 20, but found \"0.2\"",
      ),
      (
        "tank 30 by 20\nexposure 2\ndripper 10,8\nexposure 2\n",
        "line 4: there can only be one \"exposure\" line",
      ),
      (
        "tank 30 by 20\ndripper 10,8\nexposure 0\n",
        "line 3: expected a time in seconds from 0.001 to 10000, but found \"0\"",
      ),
      (
        "tank 5 by 5\ndripper 2,1\nsnapshot 2\nexposure 5",
        "--max-periods ends the run before the snapshot at 2 s",
      ),
      ("tank 5 by 5\ndripper 2,1\nbarrier 2,0 2,5", "the dripper at 2,1 is on a barrier"),
      ("tank 5 by 5\ndripper 2,1\nbarrier 2,0 2,5 soft", "the dripper at 2,1 is on a barrier"),
      (
        "tank 5 by 5\npaddle 2,1 2,3\nbarrier 2,0 2,5 soft",
        "the paddle from 2,1 lies along a barrier",
      ),
      (
        "tank 5 by 5\ndripper 2,1\nsnapshot 2",
        "--max-periods ends the run before the snapshot at 2 s",
      ),
      (
        "tank 8 by 8\ndripper 4,4\nsnapshot 1.001\n",
        "--max-periods ends the run before the snapshot at 1.001 s",
      ),
      (
        "tank 8 by 10\ndripper 1,3\nline 7,0 7,10\nbarrier 7,0 7,10\n",
        "line 3: the line runs along a barrier, so move it a little to one side",
      ),
      (
        "tank 900 by 900\ndripper 2,1",
        "the grid would need over 16,000,000 cells, or cells under 0.002 cm: "
          + "try longer waves, wider slits, a smaller tank or less --detail",
      ),
    ] {
      write_file("in", text)
      expect run_command("in --out out --max-periods 10") == refusal(1, message)
    }

    expect read_file("out/report.txt") is none
  })
}

test "a line that's drawn on a screen is refused, and not reported as still" with scenarios {
  // Just in front of either screen, there are two calm spots.
  screen = each("7,0 7,10", "6,0 7.3,10")
  with_layout("tank 8 by 10\ndripper 1,3\ndripper 1,7\nline {screen}\nbarrier {screen}", () => {
    expect run_command("in --out out")
      == refusal(1, "line 4: the line runs along a barrier, so move it a little to one side")
  })
}

test "trouble with files has its own exit codes" with scenarios {
  with_layout(drippers, () => {
    expect run_command("x --out out") == refusal(2, "\"x\": no such file or folder")
    expect run_command("in --out out --detail 7").exit_code == 2
    write_file("taken", "")
    expect run_command("in --out taken").exit_code == 3
  })
}

test "the layout is never overwritten" with scenarios {
  (text, options) =
    each((drippers, "--out out --max-periods 1"), ("tank 8 by 8\ndripper 4,4\n", "-o out"))
  with_layout("", () => {
    write_file("out/report.txt", text)
    expect run_command("out/report.txt {options}")
      == refusal(2, "saving report.txt there would overwrite the layout")
    expect saved("report.txt") == text
  })
}

test "an earlier run's extra snapshots are removed, but not by a run that's refused"
    with scenarios {
  with_layout("tank 16 by 12\ndripper 8,6\nsnapshot 0.5\n", () => {
    others = ["snapshot-03.svg", "snapshot-best.svg", "snapshot-4.svg/notes.txt"]
    earlier = ["snapshot-1.svg", "snapshot-2.svg", "snapshot-10.svg"]
    for name in earlier { write_file("out/{name}", "old\n") }
    for name in others { write_file("out/{name}", "old\n") }

    write_file("bad", "tank 16 by 12\n")
    expect run_command("bad -o out")
      == refusal(1, "the layout needs a dripper or a paddle to make waves")
    expect earlier.all(name => saved(name) == "old\n")

    result = run_command("in -o out")
    printed = "{saved("report.txt")}\nSaved snapshot-1.svg, {names[2..].join(", ")}\n"
    expect result == CommandResult { stdout: "{printed}Removed snapshot-2.svg, snapshot-10.svg\n" }
    expect earlier.map(name => read_file("out/{name}") is not none) == [true, false, false]
    expect others.all(name => saved(name) == "old\n")

    expect run_command("in -o out") == CommandResult { stdout: printed }
  })
}

// These are in order of number, which may be too large for an Int.
const numbered: List<Text> = [
  "snapshot-1.svg", "snapshot-2.svg", "snapshot-3.svg", "snapshot-9.svg", "snapshot-10.svg",
  "snapshot-100.svg", "snapshot-20000000000000000000.svg", "snapshot-100000000000000000000.svg",
]

const lookalikes: List<Text> = [
  "snapshot-0.svg", "snapshot-04.svg", "snapshot-.svg", "snapshot--4.svg", "snapshot-+4.svg",
  "snapshot-4a.svg", "snapshot-4.5.svg", "snapshot-1_0.svg", "snapshot- 4.svg", "snapshot-٤.svg",
  "snapshot-4.svg.bak", "snapshot-4.SVG", "Snapshot-4.svg", "my-snapshot-4.svg", "snapshot-4",
  "4.svg", "older/snapshot-4.svg", "../snapshot-4.svg",
]

type Earlier = nothing | file | folder
type SnapshotCount = Int where 1 <= it <= 3
type NumberedIndex = Int where 3 <= it < 8

test "whatever was in the folder, a run removes all of the leftover snapshots, and nothing else" (
  earlier: [Earlier; 8],
  count: SnapshotCount,
  layout_index: NumberedIndex?,
) with scenarios {
  layout = "tank 4 by 4\ndripper 1,1\nsnapshot {["0.02", "0.04", "0.06"][..count].join(" ")}"
  with_layout(layout, () => {
    var layout_path = "in", kept = lookalikes, leftovers = List<Text>()
    for index, name in numbered {
      if layout_index == index {
        layout_path = "out/{name}"
        write_file(layout_path, layout)
      } else if earlier[index] is :file {
        write_file("out/{name}", "old")
        if index >= count { leftovers.push(name) }
      } else if earlier[index] is :folder and index >= count {
        kept.push("{name}/snapshot-5.svg")
      }
    }

    for name in kept { write_file("out/{name}", "old") }
    result = run_command("{layout_path} -o out --max-periods 1")
    expect result.exit_code == 0 and result.stderr == ""
    expect leftovers.all(name => read_file("out/{name}") is none)
    expect result.stdout.ends_with(
      if leftovers.is_empty() {
        ", report.txt\n"
      } else {
        ", report.txt\nRemoved {leftovers.join(", ")}\n"
      }
    )

    expect kept.all(name => saved(name) == "old") and read_file(layout_path) == layout
    expect numbered[..count].all(name => saved(name).contains("<svg"))
  })
}

test "a run that can't save removes nothing, and one that can't remove says so" with scenarios {
  with_layout("tank 4 by 4\ndripper 1,1\nsnapshot 0.05", () => {
    earlier = ["snapshot-2.svg", "snapshot-3.svg"]
    var endings = List<Text>()

    // Each run gets one change further before the disk fails it.
    for changes in 0..100 {
      for name in earlier { write_file("out/{name}", "old") }
      main_host().edit_disk(disk => { disk.failing_changes = [changes] })
      result = run_command("in -o out --max-periods 1")
      left = earlier.filter(name => read_file("out/{name}") is not none)
      if result.exit_code == 0 and left.is_empty() { break }

      expect result.exit_code == 3
      if result.stdout == "" {
        expect left == earlier
      } else if not left.is_empty() {
        endings.push("{result.stdout.cut_text("report.txt\n").1 else ""}{result.stderr}")
      }
    }

    reason = "the system reported an error"
    expect endings == [
      "Removed snapshot-3.svg\nripple: couldn't remove \"out/snapshot-2.svg\": {reason}\n",
      "Removed snapshot-2.svg\nripple: couldn't remove \"out/snapshot-3.svg\": {reason}\n",
    ]
  })
}

test "a run that could be long says so first" with scenarios {
  with_layout(drippers, () => {
    expect run_command("in --out out --max-periods 100000").stderr
      == "ripple: this may take a while: up to 3,200,000 steps of 16,800 cells\n"
  })
}

test "a run whose timed exposure is long says so first" with scenarios {
  with_layout("{drippers}exposure 10000", () => {
    // The folder can't be made, so the run never starts.
    write_file("taken", "")
    expect run_command("in --out taken").stderr
      .starts_with("ripple: this may take a while: up to 3,209,600 steps of 16,800 cells\n")
  })
}
