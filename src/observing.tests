// Runs a trial's reports on one set of data, and records what really happens at each stage.
import ./catalogs { Catalog, Rows, column_names }
import ./engine { Frame, Test }
import ./trials { JoinKind, Source, Step, Trial }

pub data Observed {
  frame: Frame,
  repeats: Bool = false,
  drops_silently: Bool = false,
  drops_as_intended: Bool = false,
  drops_joined_rows: Bool = false,
  // For each joined row that passes its own side's tests and matches nothing, whether a link is
  // null.
  has_null_link: List<Bool> = [],
  is_inflated: List<Bool> = [],     // For each aggregate that gets a verdict.
  leave_some_out: List<Text> = [],  // The totals that do, as they're written.
  grouped: Frame? = none,           // The rows that went into a grouping.
}

// Joins multiply rows, so a run stops after a stage that has more than this.
const max_rows = 60

type Run { catalog: Catalog, tables: List<Rows>, outputs: List<Frame> = [] }

// Returns an entry for each stage of each report, as far as the run got.
pub fn observe(trial: Trial, take tables: List<Rows>) -> List<Observed> {
  var run = Run { catalog: trial.catalog, tables }, observed = List<Observed>()
  for report in trial.reports {
    var frame = Frame { labels: [], units: [], lines: [] }
    for stage in report.stages {
      seen = run.step(frame, stage.step)
      frame = seen.frame
      observed.push(seen)
      if frame.lines.size > max_rows { return observed }
    }

    run.outputs.push(frame)
  }

  observed
}

fn Run.open(self, source: Source) -> Frame {
  frame = match source.stored {
    :declared(index) => {
      noun = @catalog.tables[index].noun else "row of {source.alias}"
      engine.scan(source.alias, noun, column_names, @tables[index])
    }
    :report(index) => {
      output = @outputs[index]
      output.renamed(output.labels.map(name => (name, "{source.alias}.{name}")))
    }
  }

  frame.read_as(source.alias)
}

fn Run.step(self, frame: Frame, step: Step) -> Observed {
  match step {
    :from(source) => Observed { frame: @open(source) }
    :select(names) => Observed { frame: frame.renamed(names) }
    :filter(tests) => Observed {
      frame: frame.filtered(tests),
      drops_silently: compares_padding(frame, tests),
    }
    :exists(source, on) => {
      right = @open(source)
      lines = frame.lines.filter(line => not line.matches(right, on).is_empty())
      Observed { frame: Frame { ..frame, lines }, drops_silently: compares_padding(frame, on) }
    }
    :join(kind, source, on) => join(kind, frame, @open(source).with_units_as(source.alias), on)
    :group(by, totals) => {
      groups = frame.groups(by.map(name => name.0))
      judged = totals.filter(total => total.function.gets_verdict())
      Observed {
        frame: frame.grouped(by, totals),
        grouped: frame,
        is_inflated: judged.map(total => groups.any(group => total.is_inflated(group))),
        leave_some_out: totals
          .filter(total => total.leaves_some_out(frame.lines))
          .map(total => total.text()),
      }
    }
  }
}

// Whether a row is lost because a left join's padding is compared, and not by an `is not null`.
fn compares_padding(frame: Frame, tests: [Test]) -> Bool {
  compared = tests.flat_map(test => test.compared()).filter(label => frame.labels.has(label))
  explicit = tests.filter(test => test is :not_null(label) and frame.labels.has(label))
  frame.filtered(explicit).lines
    .any(line => compared.any(label => line.cells[label].unmatched != :no_rows))
}

fn join(kind: JoinKind, frame: Frame, right: Frame, on: [Test]) -> Observed {
  counts = frame.lines.map(line => line.matches(right, on).size)
  links = on.filter_map(test => test.link_from(right.labels))
  wanted = right.filtered(on.filter(test => test.names_only(right.labels)))
  lost = wanted.lines.filter(line => line.matches(frame, on).is_empty())
  Observed {
    frame: frame.joined(right, on, is_left: kind == :left),
    repeats: counts.any(count => count > 1),
    drops_silently: kind == :inner and counts.has(0),
    drops_as_intended: kind == :dropping and counts.has(0),
    drops_joined_rows: right.lines.any(line => line.matches(frame, on).is_empty()),
    has_null_link: lost.map(line => line.values(links).has(none)),
  }
}
