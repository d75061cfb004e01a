// giveup --residual NAME=TARGET... replay LOG
import cli
import io
import ./options { Options }
import ./report { ExitCode }
import ./watcher { Watcher }

fn replay(log: Path?, take run: Watcher) -> u8 {
  {
    var input = io.reader_or_stdin(log)
    while input.next() is some(chunk) { run.feed(chunk) }
  } catch e {
    return io.report(ExitCode.cannot_start.number, "giveup: {e}")
  }

  run.finish()
  io.print_error(report.text(run).trim_end())
  report.exit_code(run).number
}

fn main() -> u8 {
  options = cli.read<Options>("giveup") catch e { return cli.report(e) }
  watcher = options.watcher() catch e { return cli.report(e) }
  match options.command {
    :replay(log) => replay(log.path(), watcher)
  }
}
