// The command line of the daemon.
import cli
import error
import io
import settings
import sockets
import ./daemon
import ./programs { Approved }

// A glider club's flight log.
data Options {
  dir: cli.File?,  // the logbook's folder, if not the one in LOGBOOK_DIR
  command: Command,
}

type Command =
  | serve(programs: cli.File)  // launch the approved programs, and take their entries

Options is cli.Cli { dir as "--dir FOLDER", command as "COMMAND" }

fn serve(folder: Path, programs_file: Path) -> u8 {
  approved = settings.json_file<Approved>(programs_file) catch e {
    return io.report(2, "logbook: {e}")
  }

  _ = sockets.until_signal([:int, :term, :hup], programs.grace * 2, () => {
    daemon.run(folder, approved)
  }) catch e {
    if e is error.Error { cause: :busy, .. } {
      return io.report(1, "logbook: another daemon is using {folder.display()}")
    }

    return io.report(1, "logbook: {e}")
  }

  0
}

fn main() -> u8 {
  options = cli.read<Options>("logbook") catch e { return cli.report(e) }
  folder = options.dir?.path()
    else settings.path("LOGBOOK_DIR")
    else return cli.report(
      cli.invalid("logbook", "name the logbook's folder, by --dir or LOGBOOK_DIR")
    )

  match options.command {
    :serve(programs_file) => serve(folder, programs_file.path())
  }
}
