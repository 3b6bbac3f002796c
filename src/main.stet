// The `condition` command: its command line, and what each subcommand prints.
import cli
import io
import settings
import system
import time
import zone
import ./fields { Email, Line }
import ./mailer { Server }
import ./notes
import ./outbox { Place }
import ./overview
import ./register { Artwork, Finding, Lender, Register }
import ./sending
import ./store

// The claims in sending.stet cover every message, since there's no other way to send one.
claim never uses sending.send_report except [sending.send]
claim never uses sending.send_message except [sending.send_report]
claim never uses Server.start except [sending.send_message]
claim never uses mailer.Transfer.finish except [sending.send_message]
claim never uses store.Locked.save_outbox except [sending.send_message]

// Records changes in the condition of borrowed artworks, and emails them to the lenders.
type Command =
  | lender(name: Line, email: Email)  // add a lender, or change its registrar's address
  | artwork(artwork: Line, Loan)  // add a borrowed artwork, under your own number for it
  | record(artwork: Line, photos: List<cli.File>, Details)  // record a change in its condition
  | note(artwork: Line, change: Size)  // write a longer note on a change, in your own editor
  | attach(artwork: Line, change: Size, photos: Photos)  // add photos to a change
  | detach(artwork: Line, change: Size, photo: Line)  // take a photo out of a change, by its name
  | discard(artwork: Line, change: Size)  // take back a change that was recorded by mistake
  | send(artwork: Line)  // email the lender the changes that it hasn't had
  | settle(artwork: Line, report: Size, message: Size, answer: Answer)  // record if a message came
  | withdraw(artwork: Line, report: Size)  // give up on a report, and send its changes anew
  | show(artwork: Line)  // print an artwork's changes and reports
  | list  // list the lenders and their artworks, and what's still to be sent

data Loan {
  title: Line,   // the artwork's title
  lender: Line,  // the name of its lender
}

data Details {
  what: Line,        // a short description, such as "new crack"
  location: Line,    // where it is on the object
  date: time.Date?,  // when it was noticed, if not today
}

// What the lender says of an unconfirmed message.
type Answer = received | lost

type Photos = List<cli.File> where it.size > 0

Command is cli.Cli

Details is cli.Cli {
  what as "--what TEXT", location as "--where TEXT", date as "--date YYYY-MM-DD"
}

Loan is cli.Cli { title as "--title TEXT", lender as "--lender NAME" }

fn run(command: Command, folder: Path) {
  match command {
    :lender(name, email) => {
      store.update(folder, (edit register) => register.put_lender(Lender { name, email }))
      Console.print("New reports for {name} go to {email}.")
    }
    :artwork(code, loan) => {
      artwork = Artwork { code, title: loan.title }
      store.update(folder, (edit register) => register.add_artwork(loan.lender, artwork))
      Console.print("Added {code}.")
    }
    :record(code, photos, details) => record(folder, code, photos, details)
    :note(code, number) => {
      notes.write(folder, code, number)
      Console.print("Saved the note on change {number}.")
    }
    :attach(code, number, photos) => {
      store.update(folder, (edit register) => attach(folder, edit register, code, number, photos))
      Console.print("Attached {photos.size.with_noun("photo", "photos")} to change {number}.")
    }
    :detach(code, number, name) => {
      store.update(folder, (edit register) => register.detach(code, number, name))
      Console.print("Took {name} out of change {number}.")
    }
    :discard(code, number) => {
      store.update(folder, (edit register) => register.discard(code, number))
      Console.print("Discarded change {number}.")
    }
    :send(code) => sending.send(folder, code, Server.from_settings(), today())
    :settle(code, report, message, answer) => {
      place = Place { report, message }
      store.update(folder, (edit register) => {
        register.update_outbox(code, (edit outbox) => outbox.settle(place, answer is :received))
      })

      Console.print("Recorded that {place} was {answer.name}.")
    }
    :withdraw(code, report) => {
      store.update(folder, (edit register) => {
        register.update_outbox(code, (edit outbox) => outbox.withdraw(report))
      })

      Console.print("Withdrew report {report}. Its changes will go in the next one.")
    }
    :show(code) => {
      (lender, file) = store.load(folder).loan(code)
      io.write_stdout(overview.one_loan(lender, file))
    }
    :list => io.write_stdout(overview.all_loans(store.load(folder).tree()))
  }
}

fn record(folder: Path, code: Str, photos: [cli.File], details: Details) {
  finding = Finding {
    noticed: details.date else today(),
    description: details.what,
    location: details.location,
  }

  var number: Size = 0
  store.update(folder, (edit register) => {
    number = register.record(code, finding)
    attach(folder, edit register, code, number, photos)
  })

  Console.print("Recorded change {number}, with {photos.size.with_noun("photo", "photos")}.")
}

fn attach(folder: Path, edit register: Register, code: Str, number: Size, photos: [cli.File]) {
  for photo in photos {
    register.attach(code, number, store.keep_photo(folder, photo.path()))
  }
}

fn today() -> time.Date { zone.local(system.time_zone()).to_local(Clock.now()).date }

pub fn main() -> u8 {
  command = cli.read<Command>("condition") catch e { return cli.report(e) }
  run(command, store.data_folder()) catch e {
    return io.report(if e is settings.Invalid(_) { 2 } else { 1 }, "condition: {e}")
  }

  0
}
