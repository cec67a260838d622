// ripple LAYOUT --out FOLDER
//
// Exits with 1 for a mistake in the layout, 2 for a bad command line or a layout that can't be
// read, and 3 if the results couldn't be written or an old snapshot couldn't be removed. A pattern
// that hasn't settled is still a result.
import cli
import file_details
import io
import system
import ./calm { Survey }
import ./experiment { Outcome }
import ./exposure { Periods }
import ./grid { Detail, TooFine }
import ./layout { Layout }
import ./layout_file
import ./leftovers { Identity }
import ./motor { Stranded }
import ./pictures
import ./report
import ./schedule { SnapshotTooLate }
import ./setup { Setup }
import ./statement { Mistake }
import ./tones

// Steps water waves through a ripple tank, and saves snapshots, a map of their average energy and
// the calm spots along a line.
data Options {
  layout: cli.File,       // the file that says what's in the tank
  out: cli.File,          // the folder to save the results in
  max_periods: Periods?,  // stop waiting after this many drip periods, settled or not
  detail: Detail?,        // cells across the shortest wavelength; 20 by default, 40 beside a slant
}

Options is cli.Cli { layout as "LAYOUT", out as "-o --out FOLDER" }

data Stop { exit_code: u8, message: Text }
data File { name: Text, contents: Text }
data Results { summary: Text, files: List<File> }
data Cleanup { removed: List<Text> = [], problems: List<Text> = [] }

fn set_up(text: Str, detail: Detail?, max_periods: Periods?) -> Setup {
  Setup.new(layout_file.parse(text), detail, max_periods)
}

fn results_of(take setup: Setup) -> Results {
  layout = copy setup.layout
  outcome = setup.run()
  survey = layout.line.map(line => calm.survey(line, layout, outcome))
  Results {
    summary: report.summary(layout, outcome, survey),
    files: files_of(layout, outcome, survey),
  }
}

// The text was made from this outcome, by one of the four functions that claim to label it.
spec fn is_labeled(text: Str, outcome: Outcome) -> Bool {
  (any pictures.snapshot(_, of, shot, _) returned made {
    made == text and identical(of, outcome) and shot.step <= outcome.last_snapshot.step
  })
    or (any pictures.energy_map(_, of, _, _) returned made {
      made == text and identical(of, outcome)
    })
    or (any report.spots_csv(of, _) returned made { made == text and identical(of, outcome) })
    or (any report.summary(_, of, _) returned made { made == text and identical(of, outcome) })
}

fn files_of(layout: Layout, outcome: Outcome, survey: Survey?) -> List<File> {
  claim result.size == outcome.early_snapshots.size + 4
  claim every file in result { is_labeled(file.contents, outcome) }

  // One scale serves all of a run's pictures, so that they can be compared. But a timed exposure
  // mustn't change the numbered snapshots, and its waves may be far higher than the wait's.
  scale = tones.scale_for(outcome.exposure.spread(outcome.mesh.grid))
  early_scale = outcome.early_spread.map(spread => tones.scale_for(spread)) else scale
  var files = List<File>()
  for index, shot in outcome.early_snapshots {
    invariant every file in files { is_labeled(file.contents, outcome) }

    contents = pictures.snapshot(layout, outcome, shot, early_scale)
    files.push(File { name: "snapshot-{index + 1}.svg", contents })
  }

  last = pictures.snapshot(layout, outcome, outcome.last_snapshot, scale)
  files.push(File { name: "snapshot-last.svg", contents: last })
  files.push(File {
    name: "energy.svg",
    contents: pictures.energy_map(layout, outcome, survey, scale),
  })

  files.push(File { name: "calm-spots.csv", contents: report.spots_csv(outcome, survey) })
  files.push(File { name: "report.txt", contents: report.summary(layout, outcome, survey) })
  files
}

fn save(files: [File], folder: Path, layout_path: Path) {
  claim if succeeds {
    every file in files {
      any io.save(_, contents) returned _ { file.contents.bytes == contents }
    }
  }

  for file in files {
    if io.is_same_file("{folder}/{file.name}", layout_path) {
      fail Stop { exit_code: 2, message: "saving {file.name} there would overwrite the layout" }
    }
  }

  for file in files { io.save("{folder}/{file.name}", file.contents) }
}

// Returns the layout's file, and the link too if the path names one.
fn identities_of(layout_path: Path) -> List<Identity> {
  [true, false]
    .filter_map(follow => file_details.metadata(layout_path, follow))
    .map(found => Identity { device: found.device, inode: found.inode })
}

// One that can't be removed doesn't stop the others. A Folder follows no link that's in it.
fn remove_leftovers(saved: [Text], folder_path: Path, layout_path: Path) -> Cleanup {
  var cleanup = Cleanup {}
  {
    folder = io.Folder.open_to_edit(folder_path)
    for name in leftovers.among(folder.list(), saved, identities_of(layout_path)) {
      folder.remove(name) catch e {
        cleanup.problems.push("couldn't remove {e}")
        continue
      }

      cleanup.removed.push(name)
    }
  } catch e {
    cleanup.problems.push("couldn't look for old snapshots to remove: {e}")
  }

  cleanup
}

fn run(options: Options) {
  // Nothing is saved but those labeled files.
  claim before io.save(_, contents) {
    any files_of returned files {
      any file in files { file.contents.bytes == contents }
    }
  }

  // Nothing is removed until all of them are saved, and then only other numbered snapshots.
  claim before io.Folder.remove(_, name, _) {
    leftovers.is_numbered(name.bytes) and any save(files, _, _) returned _ {
      (any files_of returned made { identical(made, files) })
        and every file in files { file.name != name }
    }
  }

  // It's one that was picked as neither a folder nor the layout, and it's in the run's own folder.
  claim before io.Folder.remove(_, name, _) {
    any leftovers.among returned names { names.has(name) }
  }

  claim before io.Folder.open_to_edit(path) { identical(path, options.out.path()) }

  claim never uses files except [
    io.read_text,
    io.make_folders,
    io.is_same_file,
    io.save,
    file_details.metadata,
    io.Folder.open_to_edit,
    io.Folder.list,
    io.Folder.remove,
  ]

  text = io.read_text(options.layout.path()) catch e { fail Stop { exit_code: 2, message: "{e}" } }
  setup = set_up(text, options.detail, options.max_periods) catch e {
    message: Text = match e {
      Mistake { line: some(line), message } => "line {line}: {message}"
      Mistake { line: none, message } => message
      TooFine(too_fine) => "{too_fine}"
      Stranded(stranded) => "{stranded}"
      SnapshotTooLate(too_late) => "{too_late}"
    }

    fail Stop { exit_code: 1, message }
  }

  if report.long_run_warning(setup.still_water.mesh, setup.schedule) is some(warning) {
    io.print_error("ripple: {warning}")
  }

  // The folder is made first, so that a wrong name doesn't waste a long run.
  {
    io.make_folders(options.out.path())
    results = results_of(setup)
    save(results.files, options.out.path(), options.layout.path())
    saved = results.files.map(file => file.name)
    cleanup = remove_leftovers(saved, options.out.path(), options.layout.path())
    Console.print("{results.summary}\nSaved {saved.join(", ")}")
    if not cleanup.removed.is_empty() { Console.print("Removed {cleanup.removed.join(", ")}") }
    if not cleanup.problems.is_empty() {
      fail Stop { exit_code: 3, message: cleanup.problems.join("; ") }
    }
  } catch io.Error(e) {
    fail Stop { exit_code: 3, message: "{e}" }
  }
}

fn main() -> u8 {
  options = cli.read<Options>("ripple") catch e { return cli.report(e) }
  run(options) catch stop {
    return io.report(stop.exit_code, "ripple: {system.unquoted_line(stop.message)}")
  }

  0
}
