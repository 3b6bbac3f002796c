// The `condition` command: its command line, and what each subcommand prints.
import cli
import io
import settings
import ./fields { Email, Line }
import ./overview
import ./register { Artwork, Lender }
import ./store

// Records changes in the condition of borrowed artworks, and emails them to the lenders.
type Command =
  | lender(name: Line, email: Email)  // add a lender, or change its registrar's address
  | artwork(artwork: Line, Loan)      // add a borrowed artwork, under your own number for it
  | list                              // list the lenders and their artworks

data Loan {
  title: Line,   // the artwork's title
  lender: Line,  // the name of its lender
}

Command is cli.Cli
Loan is cli.Cli { title as "--title TEXT", lender as "--lender NAME" }

fn run(command: Command, folder: Path) {
  match command {
    :lender(name, email) => {
      store.update(folder, (edit register) => register.put_lender(Lender { name, email }))
      Console.print("New reports for {name} go to {email}.")
    }
    :artwork(code, loan) => {
      artwork = Artwork { code, title: loan.title }
      store.update(folder, (edit register) => register.add_artwork(loan.lender, artwork))
      Console.print("Added {code}.")
    }
    :list => io.write_stdout(overview.all_loans(store.load(folder).tree()))
  }
}

fn main() -> u8 {
  command = cli.read<Command>("condition") catch e { return cli.report(e) }
  run(command, store.data_folder()) catch e {
    return io.report(if e is settings.Invalid(_) { 2 } else { 1 }, "condition: {e}")
  }

  0
}
