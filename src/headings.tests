import ./plain_text

// The first residual is required, and the others are optional.
fn names(residuals: [Text], columns: [Text] = []) -> Names {
  known = Labels("step", "iter", residuals).with_unwatched(columns) catch _ { panic("all differ") }
  Names { labels: known, is_required: List.filled_by(residuals.size, at => at == 0) }
}

// Returns a character for each column: s, i, a residual's position, or a dot if it's unwatched.
fn Names.outline(self, line: Str) -> Text? {
  heading = try @heading_in(plain_text.simplified(line.bytes))
  heading.columns
    .map(column => match column {
      :step => "s"
      :iteration => "i"
      :residual(residual) => "{residual}"
      :unwatched => "."
    })
    .join("")
}

fn outline(line: Str) -> Text? { names(["force", "move"]).outline(line) }

test "a heading has its columns in any order, case, spacing and color" {
  expect outline(" MOVE\tTime  \u{1b}[1mIter\u{1b}[m Step Force ") == "1.is0"
  expect outline("| Step | Iter | Contact force | | Force |") == "si..0"
}

test "a heading needs the iteration and every required residual, and can't have a number" {
  expect outline("iter force") == "i0"
  expect outline(each("", "step force move", "iter move", "iter forces", "iter force/ref")) is none
  expect outline(each("iter force 3", "iter | force | 1e-4", "iter force 5 (N)")) is none
  expect outline("iter force L2 inf") == "i0.."
}

test "a name of several words is one column, the longest first" {
  known = names(["force", "force ratio", "norm 2"], ["Contact  Force", "force ratio limit"])
  expect known.outline("iter contact force force ratio force ratio limit force norm 2") == "i.1.02"
  expect known.outline("iter force ratios") == "i0."
  expect known.outline("iter contact force") is none
}

test "a unit after a name is dropped" {
  unit = "{each("", " ")}{each("(N)", "[mm]", "(N m)", "[x 1000 ]", "(W/(m K))", "(move)")}"
  expect outline("iter{unit} force{unit} time{unit} move{unit}") == "i0.1"
  expect outline("| iter{unit} | force{unit} | cpu time{unit} |") == "i0."
}

test "other brackets aren't a unit" {
  expect outline(each("iter force(N)/ref", "iter force(N", "iter | force (N) max")) is none
  expect outline("(a) iter force (N) (%) (N") == ".i0.."
}

test "a unit that's part of a name is kept" {
  known = names(["force (abs)", "force", "[du]"], ["force (rel)"])
  expect known.outline("iter force (rel) force (abs) (N) force [du] force (N)") == "i.0121"
  expect known.outline("iter | force (rel) | force (abs) | force (N)") == "i.01"
  expect known.outline("iter force (N)") is none
}

test "a column can't be blank, or have another's name" {
  column: Text = each(" ", "STEP", "iter", "force ", "cpu  time")
  expect Labels("step", "iter", ["force"])
    .with_unwatched(["cpu time", column]) fails labels.BadLabel { .. }
}

test "any bytes can be tried as a heading" (line: List<u8>) {
  _ = names(["force"]).heading_in(concat([each("", "iter force", "iter force ("), line]))
}
